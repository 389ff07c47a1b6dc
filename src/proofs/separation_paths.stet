// Why a history with a merge that's separated in the end has the same paths and main tags as one
// without it.
//
// `extra` has the numbers of the decisions that only the first history has. They're the merge, its
// separation, and any promotion of a tag that's already a main tag in the other.
part of arrangements

// The number that a decision or an arrangement has without the decisions `extra`.
pub spec fn renumbered(number: Int, extra: [Version]) -> Int {
  opaque
  number - extra.count(it => it <= number)
}

proof fn numbers_keep_their_order(extra: [Version], low: Int, high: Int) {
  require extra.all_distinct(it => it)
  decreases max(high - low, 0)
  claim if low <= high { renumbered(low, extra) <= renumbered(high, extra) }
  claim if low < high and not extra.has(high) { renumbered(low, extra) < renumbered(high, extra) }

  if low < high { numbers_keep_their_order(extra, low, high - 1) }
}

proof fn no_number_is_skipped(extra: [Version], twin: Int, high: Version) {
  require extra.all_distinct(it => it), high >= 0
  require renumbered(0, extra) < twin <= renumbered(high, extra)
  decreases high
  claim any link: Version { not extra.has(link) and renumbered(link, extra) == twin }

  if twin <= renumbered(high - 1, extra) and high > 0 {
    no_number_is_skipped(extra, twin, high - 1)
  }
}

proof fn numbers_at_the_ends(extra: [Version], latest: Int, number: Int) {
  require every it in extra { 1 <= it <= latest }
  claim if number <= 0 { renumbered(number, extra) == number }
  claim if number >= latest { renumbered(number, extra) == number - extra.size }
}

spec fn Entry.renumbered(self, extra: [Version]) -> Entry {
  Entry {
    ..self,
    undone_by: if @undone_by is some(undoing) { some(renumbered(undoing, extra)) } else { none },
  }
}

spec fn Arrangements.has_twin(self, plain: Arrangements, extra: [Version], link: Int) -> Bool {
  plain.entry(renumbered(link, extra)) == @entry(link)?.renumbered(extra)
    and not (@entry(link)?.undone_by is some(undoing) and extra.has(undoing))
}

// Whether this has the decisions of `plain`, and also those numbered `extra`.
spec fn Arrangements.extends(self, plain: Arrangements, extra: [Version]) -> Bool {
  @is_valid()
    and plain.is_valid()
    and @latest() == plain.latest() + extra.size
    and extra.all_distinct(it => it)
    and (every link in extra { 1 <= link <= @latest() })
    and @has_twins(plain, extra)
    and @has_idle_promotions(plain, extra)
}

spec fn Arrangements.has_twins(self, plain: Arrangements, extra: [Version]) -> Bool {
  opaque
  every link: Version {
    if not extra.has(link) { @has_twin(plain, extra, link) }
  }
}

// Whether each of the extra promotions is of a tag that was a main tag in `plain` at the time.
spec fn Arrangements.has_idle_promotions(self, plain: Arrangements, extra: [Version]) -> Bool {
  opaque
  every link: Version, tag: TagId {
    if extra.has(link) and @promotes(link, tag) { plain.is_main(renumbered(link, extra), tag) }
  }
}

// Whether the only extra decisions are promotions and the merge `merge`, which still stands.
pub spec fn Arrangements.has_extra_merge(
  self,
  plain: Arrangements,
  extra: [Version],
  merge: Version,
  tag: TagId,
  target: TagId,
) -> Bool {
  opaque
  @extends(plain, extra)
    and extra.has(merge)
    and @would_undo(:separate, tag, target, merge)
    and every link in extra { link == merge or @entry(link)?.action == :promote }
}

// Whether the decisions `link` and `twin` do the same, in the arrangements that correspond.
spec fn Arrangements.acts_as(
  self,
  plain: Arrangements,
  extra: [Version],
  link: Version,
  twin: Version,
) -> Bool {
  not extra.has(link)
    and twin == renumbered(link, extra)
    and (every version: Version, lower: TagId, upper: TagId {
      @joins(version, link, lower, upper)
        == plain.joins(renumbered(version, extra), twin, lower, upper)
    })
    and @entry(link)?.action == plain.entry(twin)?.action
    and @entry(link)?.tag == plain.entry(twin)?.tag
    and @is_separated(@latest(), link) == plain.is_separated(plain.latest(), twin)
    and every action: Action, lower: TagId, upper: TagId {
      @is_standing(link, action, lower, upper) == plain.is_standing(twin, action, lower, upper)
    }
}

proof fn Arrangements.link_is_in_both(self, plain: Arrangements, extra: [Version], link: Version) {
  spec twin = renumbered(link, extra)

  require @extends(plain, extra), not extra.has(link)

  claim Int.min_value() <= twin <= Int.max_value()
  claim @acts_as(plain, extra, link, twin)

  prove @has_twin(plain, extra, link)
  prove every version: Version { (link <= version) == (twin <= renumbered(version, extra)) } by {
    numbers_keep_their_order(extra, link, version)
    numbers_keep_their_order(extra, version, link)
  }

  if @entry(link)?.undone_by is some(undoing) {
    prove every version: Version {
      (undoing <= version) == (renumbered(undoing, extra) <= renumbered(version, extra))
    } by {
      numbers_keep_their_order(extra, undoing, version)
      numbers_keep_their_order(extra, version, undoing)
    }
  }
}

proof fn Arrangements.plain_link_is_in_both(
  self,
  plain: Arrangements,
  extra: [Version],
  twin: Version,
) {
  require @extends(plain, extra), plain.decisions.row(twin) is not none
  claim any link: Version { @acts_as(plain, extra, link, twin) }

  no_number_is_skipped(extra, twin, @latest())
  prove every link: Version {
    if not extra.has(link) and renumbered(link, extra) == twin {
      @acts_as(plain, extra, link, twin)
    }
  } by {
    @link_is_in_both(plain, extra, link)
  }
}

// Whether every extra link is a merge that has been separated.
spec fn Arrangements.has_no_extra_link(self, extra: [Version]) -> Bool {
  every link in extra {
    @is_separated(@latest(), link) or not (@entry(link)?.action is some(:merge | :nest))
  }
}

// This has every path that `plain` has, and with no extra link, it has no other.
proof fn Arrangements.paths_correspond(
  self,
  plain: Arrangements,
  extra: [Version],
  version: Version,
  direction: Direction,
) {
  spec way = Way { version, seen_from: @latest(), direction }
  spec plain_way = Way { version: renumbered(version, extra), seen_from: plain.latest(), direction }

  require @extends(plain, extra)

  claim every from: TagId, to: TagId {
    if plain.reaches(plain_way, from, to) { @reaches(way, from, to) }
  }

  claim every from: TagId, to: TagId {
    if @has_no_extra_link(extra) and @reaches(way, from, to) { plain.reaches(plain_way, from, to) }
  }

  prove every twin: Version, from: TagId, to: TagId {
    if plain.crosses(plain_way, twin, from, to) { @has_step(way, from, to) }
  } by {
    @plain_link_is_in_both(plain, extra, twin)
  }

  plain.reach_stays(plain_way, self, way)
  if @has_no_extra_link(extra) {
    prove every link: Version, from: TagId, to: TagId {
      if @crosses(way, link, from, to) { plain.has_step(plain_way, from, to) }
    } by {
      @link_is_in_both(plain, extra, link)
    }

    @reach_stays(way, plain, plain_way)
  }
}

// Whether `tag` is promoted by a decision after the one numbered `number`.
spec fn Arrangements.promotes_after(self, number: Int, tag: TagId) -> Bool {
  any later: Version { number < later <= @latest() and @promotes(later, tag) }
}

proof fn Arrangements.promotions_correspond(
  self,
  plain: Arrangements,
  extra: [Version],
  number: Version,
  tag: TagId,
) {
  require @extends(plain, extra), plain.promotes_after(renumbered(number, extra), tag)
  claim @promotes_after(number, tag)

  prove every twin: Version {
    if renumbered(number, extra) < twin and plain.promotes(twin, tag) {
      @promotes_after(number, tag)
    }
  } by {
    @plain_link_is_in_both(plain, extra, twin)
    prove every link: Version {
      if @acts_as(plain, extra, link, twin) { number < link <= @latest() and @promotes(link, tag) }
    } by {
      numbers_keep_their_order(extra, link, number)
    }
  }
}

// The tag of an extra promotion already led in `plain`, even without the merges separated since.
proof fn Arrangements.idle_promotion_is_of_a_leader(
  self,
  plain: Arrangements,
  extra: [Version],
  link: Version,
  tag: TagId,
) {
  spec then = renumbered(link, extra)

  require @extends(plain, extra), extra.has(link), @promotes(link, tag)

  claim 0 <= then <= plain.latest() and plain.leads(then, plain.latest(), tag)

  numbers_keep_their_order(extra, 0, link)
  numbers_keep_their_order(extra, link, @latest())
  plain.main_tag_still_leads(then, plain.latest(), tag)
}

// A main tag here is one in `plain`, where whatever demotes it does so here too.
proof fn Arrangements.main_tag_is_plain_main(
  self,
  plain: Arrangements,
  extra: [Version],
  tag: TagId,
) {
  require @extends(plain, extra), @is_main(@latest(), tag)
  claim plain.is_main(plain.latest(), tag)

  prove every twin: Version {
    if plain.demotes(plain.latest(), twin, tag) { plain.promotes_after(twin, tag) }
  } by {
    @plain_link_is_in_both(plain, extra, twin)
    prove every link: Version {
      if @acts_as(plain, extra, link, twin) { plain.promotes_after(twin, tag) }
    } by {
      @paths_correspond(plain, extra, link, :across)
      prove link <= @latest() and @demotes(@latest(), link, tag)
      prove every later: Version {
        if link < later and @promotes(later, tag) { plain.promotes_after(twin, tag) }
      } by {
        numbers_keep_their_order(extra, link, later)
        if extra.has(later) {
          @idle_promotion_is_of_a_leader(plain, extra, later, tag)
        } else {
          @link_is_in_both(plain, extra, later)
        }
      }
    }
  }
}

// An extra promotion only demotes a tag that didn't lead in `plain` at the time either.
proof fn Arrangements.plain_main_is_main_tag(
  self,
  plain: Arrangements,
  extra: [Version],
  tag: TagId,
) {
  require @extends(plain, extra), @has_no_extra_link(extra), plain.is_main(plain.latest(), tag)
  claim @is_main(@latest(), tag)

  prove every link: Version {
    if @demotes(@latest(), link, tag) { @promotes_after(link, tag) }
  } by {
    then = renumbered(link, extra)
    @paths_correspond(plain, extra, link, :across)
    if extra.has(link) {
      if @decisions.row(link) is some(promotion) {
        @idle_promotion_is_of_a_leader(plain, extra, link, promotion.tag)
        plain.no_two_synonyms_lead(then, plain.latest(), promotion.tag, tag)
      }
    }

    @promotions_correspond(plain, extra, link, tag)
  }
}

// One more decision that only this history makes.
proof fn Arrangements.decision_is_extra(
  self,
  earlier: Arrangements,
  plain: Arrangements,
  extra: [Version],
  action: Action,
  tag: TagId,
  target: TagId,
) {
  spec more = extra + [@latest()]

  require earlier.extends(plain, extra), @is_valid(), @records(earlier, action, tag, target)
  require if action is :promote { plain.is_main(plain.latest(), tag) }
  require every link: Version {
    if earlier.would_undo(action, tag, target, link) { extra.has(link) }
  }

  claim @extends(plain, more)

  prove every number: Version {
    renumbered(number, more) == renumbered(number, extra) - if number < @latest() { 0 } else { 1 }
  }

  prove every link: Version {
    if not more.has(link) { @has_twin(plain, more, link) }
  }

  numbers_at_the_ends(extra, earlier.latest(), @latest())
  prove every link: Version, other: TagId {
    if more.has(link) and @promotes(link, other) { plain.is_main(renumbered(link, more), other) }
  }
}

pub proof fn Arrangements.merge_is_extra(self, plain: Arrangements, tag: TagId, target: TagId) {
  spec today = plain.latest()

  require plain.is_valid(),
    @is_valid(),
    @records(plain, :merge, tag, target),
    plain.refusal(:merge, tag, target) is none

  claim @has_extra_merge(plain, [@latest()], @latest(), tag, target)

  @decision_is_extra(plain, plain, [], :merge, tag, target)
  prove every link: Version {
    if @is_standing(link, :merge, tag, target) { link == @latest() }
  } by {
    if link != @latest() {
      plain.reaches_itself(upward(today), tag)
      plain.one_more_step(upward(today), tag, tag, link, target)
    }
  }
}

// A decision that's accepted beside the merge would be accepted without it, unless it's a promotion
// that isn't needed there.
pub proof fn Arrangements.merge_only_refuses(
  self,
  plain: Arrangements,
  extra: [Version],
  merge: Version,
  tag: TagId,
  target: TagId,
  action: Action,
  lower: TagId,
  upper: TagId,
) {
  require @has_extra_merge(plain, extra, merge, tag, target),
    (action, lower, upper) != (:separate, tag, target)
  claim if @refusal(action, lower, upper) is none and action is not :promote {
    plain.refusal(action, lower, upper) is none
  }

  claim @is_valid() and plain.is_valid()

  @paths_correspond(plain, extra, @latest(), :up)
  if @is_main(@latest(), lower) { @main_tag_is_plain_main(plain, extra, lower) }

  prove every twin: Version {
    if plain.is_standing(twin, :nest, lower, upper) { @has_link(:nest, lower, upper) }
  } by {
    @plain_link_is_in_both(plain, extra, twin)
  }

  prove every link: Version, kind: Action {
    if link != merge and @is_standing(link, kind, lower, upper) {
      plain.has_link(kind, lower, upper)
    }
  } by {
    @link_is_in_both(plain, extra, link)
  }
}

proof fn Arrangements.same_link_is_undone(
  self,
  plain: Arrangements,
  extra: [Version],
  merge: Version,
  tag: TagId,
  target: TagId,
  action: Action,
  lower: TagId,
  upper: TagId,
  link: Version,
) {
  require @has_extra_merge(plain, extra, merge, tag, target),
    (action, lower, upper) != (:separate, tag, target),
    not extra.has(link)
  claim Int.min_value() <= renumbered(link, extra) <= Int.max_value()
  claim @would_undo(action, lower, upper, link)
    == plain.would_undo(action, lower, upper, renumbered(link, extra))

  @link_is_in_both(plain, extra, link)
  linking = if action is :separate { Action.merge } else { Action.nest }
  if @would_undo(action, lower, upper, link) {
    prove every twin: Version {
      if plain.is_standing(twin, linking, lower, upper) { renumbered(link, extra) <= twin }
    } by {
      @plain_link_is_in_both(plain, extra, twin)
    }
  }

  if plain.would_undo(action, lower, upper, renumbered(link, extra)) {
    prove every other: Version {
      if @is_standing(other, linking, lower, upper) { link <= other }
    } by {
      @link_is_in_both(plain, extra, other)
      numbers_keep_their_order(extra, other, link)
    }
  }
}

// The extra decisions are still the only difference after both have made another.
pub proof fn Arrangements.merge_stays_extra(
  self,
  plain: Arrangements,
  earlier: Arrangements,
  earlier_plain: Arrangements,
  extra: [Version],
  merge: Version,
  tag: TagId,
  target: TagId,
  action: Action,
  lower: TagId,
  upper: TagId,
) {
  require earlier.has_extra_merge(earlier_plain, extra, merge, tag, target),
    (action, lower, upper) != (:separate, tag, target)
  require @is_valid(), @records(earlier, action, lower, upper)
  require plain.is_valid(), plain.records(earlier_plain, action, lower, upper)
  claim @has_extra_merge(plain, extra, merge, tag, target)

  prove earlier.extends(earlier_plain, extra)

  numbers_at_the_ends(extra, earlier.latest(), earlier.latest())
  prove every link in extra { @entry(link) == earlier.entry(link) }
  prove @is_standing(merge, :merge, tag, target)
  prove every link: Version {
    if @is_standing(link, :merge, tag, target) { merge <= link }
  } by {
    if link != @latest() { prove earlier.is_standing(link, :merge, tag, target) }
  }

  prove every link: Version {
    if not extra.has(link) { @has_twin(plain, extra, link) }
  } by {
    earlier.same_link_is_undone(
      earlier_plain, extra, merge, tag, target, action, lower, upper, link,
    )
    numbers_keep_their_order(extra, link, earlier.latest())
  }

  prove every link: Version, other: TagId {
    if extra.has(link) and @promotes(link, other) { plain.is_main(renumbered(link, extra), other) }
  } by {
    prove earlier.promotes(link, other)
    numbers_keep_their_order(extra, link, earlier.latest())
    plain.main_tag_was_main(earlier_plain, action, lower, upper, renumbered(link, extra), other)
  }
}

// So they are after a promotion that `plain` doesn't need, which is one more of them.
pub proof fn Arrangements.promotion_is_extra(
  self,
  earlier: Arrangements,
  plain: Arrangements,
  extra: [Version],
  merge: Version,
  tag: TagId,
  target: TagId,
  promoted: TagId,
) {
  require earlier.has_extra_merge(plain, extra, merge, tag, target)
  require @is_valid(), @records(earlier, :promote, promoted, promoted)
  require plain.is_main(plain.latest(), promoted)
  claim @has_extra_merge(plain, extra + [@latest()], merge, tag, target)

  @decision_is_extra(earlier, plain, extra, :promote, promoted, promoted)
  prove every link: Version {
    @is_standing(link, :merge, tag, target) == earlier.is_standing(link, :merge, tag, target)
  }
}

// Whether a report on the latest arrangement finds just the paths and main tags that `plain` has,
// in that arrangement and in each earlier one.
pub spec fn Arrangements.looks_like(self, plain: Arrangements, extra: [Version]) -> Bool {
  opaque
  renumbered(@latest(), extra) == plain.latest()
    and (every tag: TagId {
      @is_main(@latest(), tag) == plain.is_main(plain.latest(), tag)
    })
    and (every version: Version {
      renumbered(min(version, @latest()), extra) == min(renumbered(version, extra), plain.latest())
    })
    and every version: Version, lower: TagId, upper: TagId {
      @reaches(Way { version, seen_from: @latest(), direction: :up }, lower, upper)
        == plain.reaches(
          Way { version: renumbered(version, extra), seen_from: plain.latest(), direction: :up },
          lower,
          upper,
        )
    }
}

proof fn Arrangements.extra_decisions_leave_no_trace(self, plain: Arrangements, extra: [Version]) {
  require @extends(plain, extra), @has_no_extra_link(extra)
  claim @looks_like(plain, extra)

  prove every other: TagId {
    @is_main(@latest(), other) == plain.is_main(plain.latest(), other)
  } by {
    if @is_main(@latest(), other) { @main_tag_is_plain_main(plain, extra, other) }
    if plain.is_main(plain.latest(), other) { @plain_main_is_main_tag(plain, extra, other) }
  }

  prove every version: Version {
    renumbered(min(version, @latest()), extra) == min(renumbered(version, extra), plain.latest())
  } by {
    numbers_keep_their_order(extra, version, @latest())
  }

  prove every version: Version, lower: TagId, upper: TagId {
    @reaches(Way { version, seen_from: @latest(), direction: :up }, lower, upper) == plain.reaches(
      Way { version: renumbered(version, extra), seen_from: plain.latest(), direction: :up },
      lower,
      upper,
    )
  } by {
    @paths_correspond(plain, extra, version, :up)
  }
}

pub proof fn Arrangements.separation_leaves_no_trace(
  self,
  earlier: Arrangements,
  plain: Arrangements,
  extra: [Version],
  all: [Version],
  merge: Version,
  tag: TagId,
  target: TagId,
) {
  require earlier.has_extra_merge(plain, extra, merge, tag, target)
  require @is_valid(), @records(earlier, :separate, tag, target), all == extra + [@latest()]
  claim @looks_like(plain, all)

  @decision_is_extra(earlier, plain, extra, :separate, tag, target)
  @extra_decisions_leave_no_trace(plain, all)
}
