// The claim that an undone merge leaves no trace. The server never runs this code.
import ./arrangements { Action, Arrangements, Version }
import ./counts { totals }
import ./stories { Library }
import ./tags { TagId }

pub data Proposal { action: Action, tag: TagId, target: TagId }

fn make(edit arrangements: Arrangements, action: Action, tag: TagId, target: TagId) {
  _ = arrangements.decide(action, tag, target, by: "", now: Moment.epoch())
}

// `undone` has had the decision `merge`, and has just separated it. `plain` never had it.
pub data Outcomes { undone: Arrangements, plain: Arrangements, merge: Version }

// Runs two histories from `start`. One merges `tag` into `target`, makes whichever of `later` are
// accepted until it comes to the separation, and then separates the two. The other makes just the
// decisions that came between.
pub fn with_and_without_merge(
  start: Arrangements,
  tag: TagId,
  target: TagId,
  later: [Proposal],
) -> Outcomes {
  proved require start.is_valid()

  // If the merge is accepted, so are the separation and all of the other history's decisions.
  claim succeeds == (start.refusal(:merge, tag, target) is none)

  // Every tag then has the same counts in both, whatever has been published, retagged or thanked.
  claim every library: Library, broad: TagId {
    if succeeds {
      totals(library, result.undone, result.undone.latest(), broad)
        == totals(library, result.plain, result.plain.latest(), broad)
    }
  }

  var merged = copy start, plain = copy start
  make(edit merged, :merge, tag, target)
  merge = merged.latest()
  proof merged.merge_is_extra(plain, tag, target)
  for Proposal { action, tag: lower, target: upper } in later {
    invariant merged.has_extra_merge(plain, merge, tag, target)

    if (action, lower, upper) == (:separate, tag, target) { break }
    spec earlier = merged
    spec earlier_plain = plain
    proof merged.merge_only_refuses(plain, merge, tag, target, action, lower, upper)
    make(edit merged, action, lower, upper) catch _ { continue }
    make(edit plain, action, lower, upper)
    proof merged.merge_stays_extra(
      plain, earlier, earlier_plain, merge, tag, target, action, lower, upper,
    )
  }

  spec unseparated = merged
  proof merged.extra_merge_can_be_undone(plain, merge, tag, target)
  make(edit merged, :separate, tag, target)
  proof merged.separation_leaves_no_trace(unseparated, plain, merge, tag, target)
  prove every library: Library, broad: TagId {
    totals(library, merged, merged.latest(), broad) == totals(library, plain, plain.latest(), broad)
  } by {
    counts_are_restored(library, merged, plain, merge, broad)
  }

  Outcomes { undone: merged, plain, merge }
}

proof fn counts_are_restored(
  library: Library,
  undone: Arrangements,
  plain: Arrangements,
  merge: Version,
  tag: TagId,
) {
  require undone.looks_like(plain, merge)
  claim totals(library, undone, undone.latest(), tag) == totals(library, plain, plain.latest(), tag)

  counts.same_tags_same_totals(library, undone, plain, tag)
}

test "both histories make the decisions that were accepted beside the merge" {
  later = [(Action.nest, 1, 3), (:nest, 1, 2), (:merge, 4, 1), (:separate, 1, 2), (:nest, 2, 5)]
  outcomes = with_and_without_merge(
    Arrangements.new(),
    1,
    2,
    later.map(((action, tag, target)) => Proposal { action, tag, target }),
  )
  expect (outcomes.undone.latest(), outcomes.plain.latest(), outcomes.merge) == (4, 2, 1)
  expect outcomes.undone.tags_under(4, 3).sorted() == [1, 3, 4]
  expect outcomes.plain.tags_under(2, 3).sorted() == [1, 3, 4]
}
