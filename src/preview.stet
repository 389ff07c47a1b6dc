// What a merge would do. It's made in a copy of the arrangements, to see if it's refused.
part proofs/preview

import ./arrangements { Arrangements }
import ./counts { Counts, is_counted, totals, totals_where }
import ./remainder { Remainder }
import ./stories { Library, StoryNumber }
import ./tags { TagId }

pub data Change { tag: TagId, before: Counts, after: Counts }

// `changes` has each of today's main tags whose counts would change.
pub data Preview { main_tag: TagId, changes: List<Change> }

// Whether `tag` is one of today's main tags, and has other counts in `merged`.
pub spec fn is_changed(
  library: Library,
  today: Arrangements,
  merged: Arrangements,
  tag: TagId,
) -> Bool {
  today.is_main(today.latest(), tag)
    and totals(library, today, today.latest(), tag) != totals(library, merged, merged.latest(), tag)
}

pub spec fn Change.is_true(
  self,
  library: Library,
  today: Arrangements,
  merged: Arrangements,
) -> Bool {
  @before.pair() == totals(library, today, today.latest(), @tag)
    and @after.pair() == totals(library, merged, merged.latest(), @tag)
}

// Whether these are all of the changes from `today` to `merged`, each once and with its true
// counts.
pub spec fn are_all(
  changes: [Change],
  library: Library,
  today: Arrangements,
  merged: Arrangements,
) -> Bool {
  opaque
  changes.all_distinct(change => change.tag)
    and (every tag: TagId {
      is_changed(library, today, merged, tag) == any change in changes { change.tag == tag }
    })
    and every change in changes { change.is_true(library, today, merged) }
}

pub fn merge(library: Library, today: Arrangements, tag: TagId, target: TagId) -> Preview {
  // It's refused just as the merge would be.
  claim succeeds == (today.refusal(:merge, tag, target) is none)
  claim if fails reason { today.refusal(:merge, tag, target) == reason }

  // It shows what the real merge does, whoever makes it and whenever, since `decide` claims that
  // its result `adds_link`.
  claim every real: Arrangements {
    if succeeds and today.is_valid() and real.adds_link(today, :merge, tag, target) {
      are_all(result.changes, library, today, real)
    }
  }

  var merged = copy today

  // allow(lost-edit): this is a dry run.
  version = merged.decide(:link(:merge, tag, target), by: "", now: Moment.epoch())
  (one, other) = (Side.of(library, today, tag), Side.of(library, today, target))
  over_tag = changes_above(library, today, one, other)
  over_target = changes_above(library, today, other, one)
  proof if today.is_valid() {
    gains_are_all(over_tag, over_target, library, today, merged, tag, target)
  }

  changes = over_tag + over_target
  prove every real: Arrangements {
    if today.is_valid() and real.adds_link(today, :merge, tag, target) {
      are_all(changes, library, today, real)
    }
  } by {
    merged.same_link_same_paths(real, today, tag, target)
    holds_for_the_same_paths(changes, library, today, merged, real)
  }

  Preview { main_tag: merged.main_tag(version, target), changes }
}

// The main tags that are above `base` and not above `joining`. Only those can gain what's under
// `joining` when the two are merged.
fn above_only(today: Arrangements, base: TagId, joining: TagId) -> List<TagId> {
  claim result.all_distinct(tag => tag)
  claim every tag: TagId {
    result.has(tag)
      == (today.is_main(today.latest(), tag) and is_above_only(today, base, joining, tag))
  }

  version = today.latest()
  above_joining = Set.of(today.walk(version, :up, [joining]))
  above = today.walk(version, :up, [base]).filter(tag => not above_joining.has(tag))
  today.main_tags_among(version, above)
}

// One of the two tags of a merge, and its stories.
data Side { tag: TagId, stories: Set<StoryNumber> }

fn Side.of(library: Library, today: Arrangements, tag: TagId) -> Side {
  claim result.tag == tag and result.is_true(library, today)

  Side { tag, stories: counts.stories_under(library, today, today.latest(), tag) }
}

// What the tags above `base` would gain from `joining`. They all have `base`'s stories, so those
// are counted just once, however many tags there are.
fn changes_above(library: Library, today: Arrangements, base: Side, joining: Side) -> List<Change> {
  proved require base.is_true(library, today) and joining.is_true(library, today)
  claim are_gains(result, library, today, base.tag, joining.tag)

  gained = joining.stories.difference(base.stories)
  if gained.is_empty() {
    prove every tag: TagId {
      if is_above_only(today, base.tag, joining.tag, tag) {
        not gains(library, today, joining.tag, tag)
      }
    } by {
      nothing_to_gain(library, today, base.tag, joining.tag, tag)
    }

    return []
  }

  tags = above_only(today, base.tag, joining.tag)
  rest = Remainder.of(library, today, today.latest(), tags, base.tag, base.stories)
  (shared, gain) = (counts.total(library, base.stories), counts.total(library, gained))
  var changes = List<Change>()
  for done, tag in tags {
    invariant changes.all_distinct(change => change.tag)
    invariant every change in changes { change.is_gain(library, today, joining.tag) }
    invariant every other: TagId {
      (tags[..done].has(other) and gains(library, today, joining.tag, other))
        == any change in changes { change.tag == other }
    }

    own = rest.stories_under(tag)
    had_already = own.intersection(gained)
    before = shared.plus(rest.total(own))
    after = before.plus(gain).minus(rest.total(had_already))
    proof parts_add_up(library, today, base, joining, tag, own, gained, had_already)
    prove (Change { tag, before, after }).is_gain(library, today, joining.tag)
    if before != after { changes.push(Change { tag, before, after }) }
  }

  changes
}
