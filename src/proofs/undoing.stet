// Why a history with a merge that's separated in the end has the same paths as one without it.
part of arrangements

// The number that a decision or an arrangement has without the decision `merge`.
pub spec fn renumbered(number: Int, merge: Int) -> Int {
  if number >= merge { number - 1 } else { number }
}

spec fn Entry.renumbered(self, merge: Int) -> Entry {
  Entry {
    ..self,
    undone_by: if @undone_by is some(undoing) { some(renumbered(undoing, merge)) } else { none },
  }
}

// Whether this has the decisions of `plain`, and also the merge `merge`, which still stands.
pub spec fn Arrangements.has_extra_merge(
  self,
  plain: Arrangements,
  merge: Version,
  tag: TagId,
  target: TagId,
) -> Bool {
  opaque
  @is_valid()
    and plain.is_valid()
    and @latest() == plain.latest() + 1
    and @would_undo(:separate, tag, target, merge)
    and (every link: Version { @entry(link)?.undone_by != merge })
    and every link: Version {
      if link != merge {
        plain.entry(renumbered(link, merge)) == @entry(link)?.renumbered(merge)
      }
    }
}

pub proof fn Arrangements.merge_is_extra(self, plain: Arrangements, tag: TagId, target: TagId) {
  require plain.is_valid(),
    @is_valid(),
    @records(plain, :merge, tag, target),
    plain.refusal(:merge, tag, target) is none
  claim @has_extra_merge(plain, @latest(), tag, target)
}

// Each of the other links is in both, in the arrangements that correspond.
proof fn Arrangements.link_is_in_both(
  self,
  plain: Arrangements,
  merge: Version,
  tag: TagId,
  target: TagId,
  link: Version,
) {
  spec twin = renumbered(link, merge)

  require @has_extra_merge(plain, merge, tag, target), link != merge

  claim Int.min_value() <= twin <= Int.max_value()
  claim every version: Version, lower: TagId, upper: TagId {
    @joins(version, link, lower, upper)
      == plain.joins(renumbered(version, merge), twin, lower, upper)
  }

  claim @is_separated(@latest(), link) == plain.is_separated(plain.latest(), twin)
  claim every action: Action, lower: TagId, upper: TagId {
    @is_standing(link, action, lower, upper) == plain.is_standing(twin, action, lower, upper)
  }

  prove plain.entry(twin) == @entry(link)?.renumbered(merge)
}

spec fn restored(number: Int, merge: Int) -> Int {
  if number >= merge { number + 1 } else { number }
}

proof fn Arrangements.plain_link_is_in_both(
  self,
  plain: Arrangements,
  merge: Version,
  tag: TagId,
  target: TagId,
  twin: Version,
) {
  spec link = restored(twin, merge)

  require @has_extra_merge(plain, merge, tag, target), plain.decisions.row(twin) is not none

  claim Int.min_value() <= link <= Int.max_value()
  claim every version: Version, lower: TagId, upper: TagId {
    @joins(version, link, lower, upper)
      == plain.joins(renumbered(version, merge), twin, lower, upper)
  }

  claim @is_separated(@latest(), link) == plain.is_separated(plain.latest(), twin)
  claim every action: Action, lower: TagId, upper: TagId {
    @is_standing(link, action, lower, upper) == plain.is_standing(twin, action, lower, upper)
  }

  @link_is_in_both(plain, merge, tag, target, link)
}

// A decision that's accepted beside the merge would be accepted without it.
pub proof fn Arrangements.merge_only_refuses(
  self,
  plain: Arrangements,
  merge: Version,
  tag: TagId,
  target: TagId,
  action: Action,
  lower: TagId,
  upper: TagId,
) {
  require @has_extra_merge(plain, merge, tag, target),
    (action, lower, upper) != (:separate, tag, target)
  claim if @refusal(action, lower, upper) is none { plain.refusal(action, lower, upper) is none }
  claim @is_valid() and plain.is_valid()

  prove every twin: Version, from: TagId, to: TagId {
    if plain.crosses(upward(plain.latest()), twin, from, to) {
      @has_step(upward(@latest()), from, to)
    }
  } by {
    @plain_link_is_in_both(plain, merge, tag, target, twin)
  }

  plain.reach_stays(upward(plain.latest()), self, upward(@latest()))

  prove every twin: Version, kind: Action, to: TagId {
    if plain.is_standing(twin, kind, lower, to) { @has_link(kind, lower, to) }
  } by {
    @plain_link_is_in_both(plain, merge, tag, target, twin)
  }

  prove every link: Version, kind: Action {
    if link != merge and @is_standing(link, kind, lower, upper) {
      plain.has_link(kind, lower, upper)
    }
  }

  plain.main_tag_has_no_merge(lower)
}

proof fn Arrangements.main_tag_has_no_merge(self, tag: TagId) {
  claim @is_main(@latest(), tag)
    == not any link: Version, target: TagId { @is_standing(link, :merge, tag, target) }
}

proof fn Arrangements.same_link_is_undone(
  self,
  plain: Arrangements,
  merge: Version,
  tag: TagId,
  target: TagId,
  action: Action,
  lower: TagId,
  upper: TagId,
  link: Version,
) {
  require @has_extra_merge(plain, merge, tag, target),
    (action, lower, upper) != (:separate, tag, target),
    link != merge
  claim @would_undo(action, lower, upper, link)
    == plain.would_undo(action, lower, upper, renumbered(link, merge))

  linking = if action is :separate { Action.merge } else { Action.nest }
  if action is :separate | :unnest {
    prove every other: Version {
      if @is_standing(other, linking, lower, upper) {
        plain.is_standing(renumbered(other, merge), linking, lower, upper)
      }
    }

    prove every twin: Version {
      if plain.is_standing(twin, linking, lower, upper) {
        @is_standing(restored(twin, merge), linking, lower, upper)
      }
    }
  }
}

// The merge is still the only difference after both have made another decision.
pub proof fn Arrangements.merge_stays_extra(
  self,
  plain: Arrangements,
  earlier: Arrangements,
  earlier_plain: Arrangements,
  merge: Version,
  tag: TagId,
  target: TagId,
  action: Action,
  lower: TagId,
  upper: TagId,
) {
  require earlier.has_extra_merge(earlier_plain, merge, tag, target),
    (action, lower, upper) != (:separate, tag, target)
  require @is_valid(), @records(earlier, action, lower, upper)
  require plain.is_valid(), plain.records(earlier_plain, action, lower, upper)
  claim @has_extra_merge(plain, merge, tag, target)

  prove 1 <= merge <= earlier.latest() and @latest() == plain.latest() + 1
  prove @is_standing(merge, :merge, tag, target)

  prove every link: Version {
    if link != merge {
      plain.entry(renumbered(link, merge)) == @entry(link)?.renumbered(merge)
    }
  } by {
    earlier.same_link_is_undone(earlier_plain, merge, tag, target, action, lower, upper, link)
  }
}

// Whether a report on the latest arrangement finds just the paths and main tags that `plain` has,
// in that arrangement and in each earlier one.
pub spec fn Arrangements.looks_like(self, plain: Arrangements, merge: Version) -> Bool {
  opaque
  renumbered(@latest(), merge) == plain.latest() + 1
    and (every tag: TagId {
      @is_main(@latest(), tag) == plain.is_main(plain.latest(), tag)
    })
    and every version: Version, lower: TagId, upper: TagId {
      if version <= @latest() {
        @reaches(Way { version, seen_from: @latest(), direction: :up }, lower, upper)
          == plain.reaches(
            Way {
              version: min(renumbered(version, merge), plain.latest()),
              seen_from: plain.latest(),
              direction: :up,
            },
            lower,
            upper,
          )
      }
    }
}

proof fn Arrangements.separation_hides_one_link(
  self,
  earlier: Arrangements,
  merge: Version,
  tag: TagId,
  target: TagId,
  link: Version,
) {
  require earlier.is_valid(),
    earlier.would_undo(:separate, tag, target, merge),
    @records(earlier, :separate, tag, target)
  claim every version: Version, from: TagId, to: TagId {
    @crosses(Way { version, seen_from: @latest(), direction: :up }, link, from, to)
      == (link != merge
        and earlier.crosses(
          Way {
            version: min(version, earlier.latest()),
            seen_from: earlier.latest(),
            direction: :up,
          },
          link,
          from,
          to,
        ))
  }

  claim every from: TagId, to: TagId {
    @is_standing(link, :merge, from, to)
      == (link != merge and earlier.is_standing(link, :merge, from, to))
  }

  prove if link != merge and link != @latest() { @entry(link) == earlier.entry(link) }
  prove @entry(merge)?.undone_by == @latest()
}

proof fn Arrangements.separation_leaves_the_same_paths(
  self,
  earlier: Arrangements,
  plain: Arrangements,
  merge: Version,
  tag: TagId,
  target: TagId,
  version: Version,
) {
  spec way = Way { version, seen_from: @latest(), direction: :up }
  spec plain_way = Way {
    version: min(renumbered(version, merge), plain.latest()),
    seen_from: plain.latest(),
    direction: :up,
  }

  require earlier.has_extra_merge(plain, merge, tag, target),
    @records(earlier, :separate, tag, target)

  claim every lower: TagId, upper: TagId {
    @reaches(way, lower, upper) == plain.reaches(plain_way, lower, upper)
  }

  prove earlier.is_valid() and earlier.would_undo(:separate, tag, target, merge)
  prove renumbered(min(version, earlier.latest()), merge) == plain_way.version
  prove every link: Version, from: TagId, to: TagId {
    if @crosses(way, link, from, to) { plain.has_step(plain_way, from, to) }
  } by {
    @separation_hides_one_link(earlier, merge, tag, target, link)
    earlier.link_is_in_both(plain, merge, tag, target, link)
    prove plain.crosses(plain_way, renumbered(link, merge), from, to)
  }

  prove every twin: Version, from: TagId, to: TagId {
    if plain.crosses(plain_way, twin, from, to) { @has_step(way, from, to) }
  } by {
    earlier.plain_link_is_in_both(plain, merge, tag, target, twin)
    prove @crosses(way, restored(twin, merge), from, to)
  }

  @reach_stays(way, plain, plain_way)
  plain.reach_stays(plain_way, self, way)
}

pub proof fn Arrangements.separation_leaves_no_trace(
  self,
  earlier: Arrangements,
  plain: Arrangements,
  merge: Version,
  tag: TagId,
  target: TagId,
) {
  require earlier.has_extra_merge(plain, merge, tag, target),
    @records(earlier, :separate, tag, target)
  claim @looks_like(plain, merge)

  prove earlier.is_valid() and earlier.would_undo(:separate, tag, target, merge)
  prove every link: Version, from: TagId, to: TagId {
    if @is_standing(link, :merge, from, to) { plain.has_link(:merge, from, to) }
  } by {
    @separation_hides_one_link(earlier, merge, tag, target, link)
    earlier.link_is_in_both(plain, merge, tag, target, link)
  }

  prove every twin: Version, from: TagId, to: TagId {
    if plain.is_standing(twin, :merge, from, to) { @has_link(:merge, from, to) }
  } by {
    earlier.plain_link_is_in_both(plain, merge, tag, target, twin)
    @separation_hides_one_link(earlier, merge, tag, target, restored(twin, merge))
  }

  prove every other: TagId {
    @is_main(@latest(), other) == plain.is_main(plain.latest(), other)
  } by {
    @main_tag_has_no_merge(other)
    plain.main_tag_has_no_merge(other)
  }

  prove every version: Version, lower: TagId, upper: TagId {
    @reaches(Way { version, seen_from: @latest(), direction: :up }, lower, upper) == plain.reaches(
      Way {
        version: min(renumbered(version, merge), plain.latest()),
        seen_from: plain.latest(),
        direction: :up,
      },
      lower,
      upper,
    )
  } by {
    @separation_leaves_the_same_paths(earlier, plain, merge, tag, target, version)
  }
}
