// What a merge would do, found by making it in a copy of the arrangements.
import ./arrangements { Arrangements }
import ./counts { Counts }
import ./stories { Library }
import ./tags { TagId }

pub data Change { tag: TagId, before: Counts, after: Counts }

// `changes` has each of today's main tags whose counts would change.
pub data Preview { main_tag: TagId, changes: List<Change> }

// Fails just as the merge would.
pub fn merge(library: Library, today: Arrangements, tag: TagId, target: TagId) -> Preview {
  var merged = copy today

  // allow(lost-edit): this is a dry run.
  version = merged.decide(:merge, tag, target, by: "", now: Moment.epoch())

  // A tag can only gain anything if it's above exactly one of the two.
  above_tag = Set.of(today.walk(today.latest(), :up, [tag]))
  above_target = Set.of(today.walk(today.latest(), :up, [target]))
  var changes = List<Change>()
  for above in above_tag.keys() + above_target.keys() {
    if above_tag.has(above) and above_target.has(above) { continue }
    if today.merged_into(today.latest(), above) is not none { continue }
    before = counts.count(library, today, today.latest(), above)
    after = counts.count(library, merged, version, above)
    if before != after { changes.push(Change { tag: above, before, after }) }
  }

  Preview { main_tag: merged.main_tag(version, target), changes }
}
