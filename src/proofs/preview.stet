// Why the gains above each side are all that a merge changes, in the dry run and in the real one.
part of preview

spec fn is_above_only(today: Arrangements, base: TagId, joining: TagId, tag: TagId) -> Bool {
  today.is_under(today.latest(), base, tag) and not today.is_under(today.latest(), joining, tag)
}

spec fn counts_today(
  library: Library,
  today: Arrangements,
  tag: TagId,
  number: StoryNumber,
) -> Bool {
  is_counted(library, today, today.latest(), tag, number)
}

spec fn Side.is_true(self, library: Library, today: Arrangements) -> Bool {
  every number: StoryNumber {
    @stories.has(number) == counts_today(library, today, @tag, number)
  }
}

// What `tag` would count with the stories under `joining` too.
spec fn joint_totals(
  library: Library,
  today: Arrangements,
  joining: TagId,
  tag: TagId,
) -> (Int, Int) {
  opaque
  totals_where(library, number => {
    counts_today(library, today, tag, number) or counts_today(library, today, joining, number)
  })
}

spec fn gains(library: Library, today: Arrangements, joining: TagId, tag: TagId) -> Bool {
  totals(library, today, today.latest(), tag) != joint_totals(library, today, joining, tag)
}

spec fn Change.is_gain(self, library: Library, today: Arrangements, joining: TagId) -> Bool {
  @before.pair() == totals(library, today, today.latest(), @tag)
    and @after.pair() == joint_totals(library, today, joining, @tag)
}

// Whether these are the main tags above just `base` that would gain from `joining`, each once.
spec fn are_gains(
  changes: [Change],
  library: Library,
  today: Arrangements,
  base: TagId,
  joining: TagId,
) -> Bool {
  changes.all_distinct(change => change.tag)
    and (every change in changes { change.is_gain(library, today, joining) })
    and every tag: TagId {
      (today.is_main(today.latest(), tag)
          and is_above_only(today, base, joining, tag)
          and gains(library, today, joining, tag))
        == any change in changes { change.tag == tag }
    }
}

proof fn broader_has_more(library: Library, today: Arrangements, base: TagId, tag: TagId) {
  require today.is_under(today.latest(), base, tag)
  claim every number: StoryNumber {
    if counts_today(library, today, base, number) { counts_today(library, today, tag, number) }
  }

  today.under_is_transitive(today.latest(), tag)
}

proof fn nothing_to_gain(
  library: Library,
  today: Arrangements,
  base: TagId,
  joining: TagId,
  tag: TagId,
) {
  require today.is_under(today.latest(), base, tag)
  require every number: StoryNumber {
    if counts_today(library, today, joining, number) { counts_today(library, today, base, number) }
  }

  claim not gains(library, today, joining, tag)

  broader_has_more(library, today, base, tag)
  counts.totals_are_of_the_counted(library, today, today.latest(), tag)
}

// A tag has the base's stories and its own, and gains those of the others that aren't its own.
proof fn parts_add_up(
  library: Library,
  today: Arrangements,
  base: Side,
  joining: Side,
  tag: TagId,
  own: Set<StoryNumber>,
  gained: Set<StoryNumber>,
  had_already: Set<StoryNumber>,
) {
  spec shared = totals_where(library, number => base.stories.has(number))
  spec rest = totals_where(library, number => own.has(number))
  spec gain = totals_where(library, number => gained.has(number))
  spec twice = totals_where(library, number => had_already.has(number))

  require base.is_true(library, today), joining.is_true(library, today)
  require today.is_under(today.latest(), base.tag, tag)
  require every number: StoryNumber {
    own.has(number) == (counts_today(library, today, tag, number) and not base.stories.has(number))
      and gained.has(number) == (joining.stories.has(number) and not base.stories.has(number))
      and had_already.has(number) == (own.has(number) and gained.has(number))
  }

  claim totals(library, today, today.latest(), tag) == (shared.0 + rest.0, shared.1 + rest.1)
  claim joint_totals(library, today, joining.tag, tag)
    == (shared.0 + rest.0 + gain.0 - twice.0, shared.1 + rest.1 + gain.1 - twice.1)

  broader_has_more(library, today, base.tag, tag)
  counts.totals_are_of_the_counted(library, today, today.latest(), tag)
}

proof fn merged_totals(
  library: Library,
  today: Arrangements,
  merged: Arrangements,
  tag: TagId,
  target: TagId,
  broad: TagId,
) {
  require merged.adds_link(today, :merge, tag, target), today.is_valid()
  claim totals(library, merged, merged.latest(), broad)
    == if is_above_only(today, tag, target, broad) {
      joint_totals(library, today, target, broad)
    } else if is_above_only(today, target, tag, broad) {
      joint_totals(library, today, tag, broad)
    } else {
      totals(library, today, today.latest(), broad)
    }

  merged.merge_joins_both(today, tag, target, broad)
  if today.is_under(today.latest(), tag, broad) == today.is_under(today.latest(), target, broad) {
    today.under_is_transitive(today.latest(), broad)
    counts.same_tags_same_totals(library, today, merged, broad)
    return
  }

  joining = if is_above_only(today, tag, target, broad) { target } else { tag }
  prove every number: StoryNumber {
    counts_today(library, merged, broad, number)
      == (counts_today(library, today, broad, number)
        or counts_today(library, today, joining, number))
  }

  counts.totals_are_of_the_counted(library, merged, merged.latest(), broad)
  prove totals(library, merged, merged.latest(), broad)
    == joint_totals(library, today, joining, broad)
}

proof fn gains_are_all(
  over_tag: [Change],
  over_target: [Change],
  library: Library,
  today: Arrangements,
  merged: Arrangements,
  tag: TagId,
  target: TagId,
) {
  require merged.adds_link(today, :merge, tag, target), today.is_valid()
  require are_gains(over_tag, library, today, tag, target)
  require are_gains(over_target, library, today, target, tag)
  claim are_all(over_tag + over_target, library, today, merged)

  prove every broad: TagId {
    totals(library, merged, merged.latest(), broad)
      == if is_above_only(today, tag, target, broad) {
        joint_totals(library, today, target, broad)
      } else if is_above_only(today, target, tag, broad) {
        joint_totals(library, today, tag, broad)
      } else {
        totals(library, today, today.latest(), broad)
      }
  } by {
    merged_totals(library, today, merged, tag, target, broad)
  }
}

proof fn holds_for_the_same_paths(
  changes: [Change],
  library: Library,
  today: Arrangements,
  merged: Arrangements,
  real: Arrangements,
) {
  require are_all(changes, library, today, merged)
  require every own: TagId, broad: TagId {
    merged.is_under(merged.latest(), own, broad) == real.is_under(real.latest(), own, broad)
  }

  claim are_all(changes, library, today, real)

  prove every tag: TagId {
    totals(library, merged, merged.latest(), tag) == totals(library, real, real.latest(), tag)
  } by {
    counts.same_tags_same_totals(library, merged, real, tag)
  }
}
