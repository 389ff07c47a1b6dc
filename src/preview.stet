// What a merge would do, found by making it in a copy of the arrangements.
part proofs/preview

import ./arrangements { Arrangements }
import ./counts { Counts, totals }
import ./stories { Library }
import ./tags { TagId }

pub data Change { tag: TagId, before: Counts, after: Counts }

// `changes` has each of today's main tags whose counts would change.
pub data Preview { main_tag: TagId, changes: List<Change> }

// Whether `tag` is one of today's main tags, and has other counts in `merged`.
pub spec fn is_changed(
  library: Library,
  today: Arrangements,
  merged: Arrangements,
  tag: TagId,
) -> Bool {
  today.is_main(today.latest(), tag)
    and totals(library, today, today.latest(), tag) != totals(library, merged, merged.latest(), tag)
}

pub spec fn Change.is_true(
  self,
  library: Library,
  today: Arrangements,
  merged: Arrangements,
) -> Bool {
  @before.pair() == totals(library, today, today.latest(), @tag)
    and @after.pair() == totals(library, merged, merged.latest(), @tag)
}

// Whether these are all of the changes from `today` to `merged`, each once and with its true
// counts.
pub spec fn are_all(
  changes: [Change],
  library: Library,
  today: Arrangements,
  merged: Arrangements,
) -> Bool {
  opaque
  changes.all_distinct(change => change.tag)
    and (every tag: TagId {
      is_changed(library, today, merged, tag) == any change in changes { change.tag == tag }
    })
    and every change in changes { change.is_true(library, today, merged) }
}

pub fn merge(library: Library, today: Arrangements, tag: TagId, target: TagId) -> Preview {
  // It's refused just as the merge would be.
  claim succeeds == (today.refusal(:merge, tag, target) is none)
  claim if fails reason { today.refusal(:merge, tag, target) == reason }

  // It shows what the real merge does, whoever makes it and whenever, since `decide` claims that
  // its result `adds_link`.
  claim every real: Arrangements {
    if succeeds and today.is_valid() and real.adds_link(today, :merge, tag, target) {
      are_all(result.changes, library, today, real)
    }
  }

  var merged = copy today

  // allow(lost-edit): this is a dry run.
  version = merged.decide(:merge, tag, target, by: "", now: Moment.epoch())
  affected = above_just_one(today, tag, target)
  changes = changes_among(affected, library, today, merged)
  prove every other: TagId {
    if today.is_valid() and not affected.has(other) {
      not is_changed(library, today, merged, other)
    }
  } by {
    merged.merge_is_local(today, tag, target, other)
    counts.same_tags_same_totals(library, today, merged, other)
  }

  prove every real: Arrangements {
    if today.is_valid() and real.adds_link(today, :merge, tag, target) {
      are_all(changes, library, today, real)
    }
  } by {
    merged.same_link_same_paths(real, today, tag, target)
    holds_for_the_same_paths(changes, library, today, merged, real)
  }

  Preview { main_tag: merged.main_tag(version, target), changes }
}

// A tag can only gain anything by a merge if it's above exactly one of the two.
fn above_just_one(today: Arrangements, tag: TagId, target: TagId) -> List<TagId> {
  claim result.all_distinct(above => above)
  claim every above: TagId {
    result.has(above)
      == (today.is_under(today.latest(), tag, above)
        != today.is_under(today.latest(), target, above))
  }

  above_tag = Set.of(today.walk(today.latest(), :up, [tag]))
  above_target = Set.of(today.walk(today.latest(), :up, [target]))
  above_tag.difference(above_target).union(above_target.difference(above_tag)).keys()
}

fn changes_among(
  tags: [TagId],
  library: Library,
  today: Arrangements,
  merged: Arrangements,
) -> List<Change> {
  proved require tags.all_distinct(tag => tag)
  claim result.all_distinct(change => change.tag)
  claim every tag: TagId {
    (tags.has(tag) and is_changed(library, today, merged, tag))
      == any change in result { change.tag == tag }
  }

  claim every change in result { change.is_true(library, today, merged) }

  main_tags = today.main_tags_among(today.latest(), tags)
  var changes = List<Change>()
  for done, tag in main_tags {
    invariant every other: TagId {
      (main_tags[..done].has(other) and is_changed(library, today, merged, other))
        == any change in changes { change.tag == other }
    }

    before = counts.count(library, today, today.latest(), tag)
    after = counts.count(library, merged, merged.latest(), tag)
    if before != after { changes.push(Change { tag, before, after }) }
  }

  changes
}
