// The claim that a separated merge leaves no trace. The server never runs this code. Its lemmas are
// in separation_paths.stet and separation_reports.stet.
part separation_reports

import ../arrangements { Arrangements, Proposal, Version, renumbered, terms_of }
import ../counts { totals }
import ../stories { Event, Library, Measure, StoryNumber }
import ../tags { TagId }
import ../trending { Subject }

fn make(edit arrangements: Arrangements, proposal: Proposal<TagId>) {
  _ = arrangements.decide(proposal, by: "", now: Moment.epoch())
}

// `undone` has had a merge, and has just separated it. `plain` never had it. `extra` has the
// numbers of those two decisions, and of any promotion of a tag that was already a main tag in
// `plain`.
pub data Outcomes { undone: Arrangements, plain: Arrangements, extra: List<Version> }

// Whether `plain` has the same stories, retaggings, thanks and removals as `library`. Only the
// number of the arrangement at each event differs, since the decisions `extra` were never made.
pub spec fn has_same_posts(library: Library, plain: Library, extra: [Version]) -> Bool {
  library.numbers() == plain.numbers()
    and (every number: StoryNumber { library.latest_tags(number) == plain.latest_tags(number) })
    and identical(library.removals, plain.removals)
    and (every number: StoryNumber, at: Moment {
      library.tags_before(number, at) == plain.tags_before(number, at)
    })
    and every measure: Measure, number: StoryNumber {
      are_same_events(library.events_of(measure, number), plain.events_of(measure, number), extra)
    }
}

pub spec fn are_same_events(events: [Event], plain: [Event], extra: [Version]) -> Bool {
  events.size == plain.size and every i in 0..events.size {
    plain[i].at == events[i].at
      and plain[i].judged_at() == events[i].judged_at()
      and plain[i].arrangement == renumbered(events[i].arrangement, extra)
  }
}

// Whether both histories now have the same trending list, for any period and either measure.
pub spec fn Outcomes.trend_alike(self, library: Library, plain_library: Library) -> Bool {
  opaque
  every measure: Measure, earliest: Moment, start: Moment, end: Moment, tag: TagId {
    undone = Subject {
      library,
      arrangements: @undone,
      version: @undone.latest(),
      measure,
      earliest,
      start,
      end,
    }

    plain = Subject {
      ..undone,
      library: plain_library,
      arrangements: @plain,
      version: @plain.latest(),
    }

    agree_on(undone, plain, tag)
  }
}

pub spec fn agree_on(a: Subject, b: Subject, tag: TagId) -> Bool {
  a.is_rising(tag) == b.is_rising(tag)
    and a.recent(tag) == b.recent(tag)
    and a.previous(tag) == b.previous(tag)
}

// Runs two histories from `start`. One merges `tag` into `target`, makes whichever of `later` are
// accepted until it comes to the separation, and then separates the two. The other makes just the
// decisions that came between.
pub fn with_and_without_merge(
  start: Arrangements,
  tag: TagId,
  target: TagId,
  later: [Proposal<TagId>],
) -> Outcomes {
  proved require start.is_valid()

  // If the merge is accepted, so are the separation and all of the other history's decisions.
  // That one only skips the promotion of a tag that's already a main tag there.
  claim succeeds == (start.refusal(:merge, tag, target) is none)

  // Every tag then has the same counts in both, whatever has been published, retagged or thanked.
  claim every library: Library, broad: TagId {
    if succeeds {
      totals(library, result.undone, result.undone.latest(), broad)
        == totals(library, result.plain, result.plain.latest(), broad)
    }
  }

  // And the main tags are the same.
  claim every other: TagId {
    if succeeds {
      result.undone.is_main(result.undone.latest(), other)
        == result.plain.is_main(result.plain.latest(), other)
    }
  }

  // And so is the trending list.
  claim every library: Library, plain_library: Library {
    if succeeds and has_same_posts(library, plain_library, result.extra) {
      result.trend_alike(library, plain_library)
    }
  }

  var merged = copy start, plain = copy start
  make(edit merged, :link(:merge, tag, target))
  spec merge = merged.latest()
  var extra: List<Version> = [merged.latest()]
  proof merged.merge_is_extra(plain, tag, target)
  for proposal in later {
    // The merge, and the promotions that only it made possible, stay the only difference.
    invariant merged.has_extra_merge(plain, extra, merge, tag, target)

    if proposal == :link(:separate, tag, target) { break }
    spec action = terms_of(proposal).0
    spec lower = terms_of(proposal).1
    spec upper = terms_of(proposal).2
    spec earlier = merged
    spec earlier_plain = plain
    proof merged.merge_only_refuses(plain, extra, merge, tag, target, action, lower, upper)
    make(edit merged, proposal) catch _ { continue }
    make(edit plain, proposal) catch :already_main {
      proof merged.promotion_is_extra(earlier, plain, extra, merge, tag, target, lower)
      extra.push(merged.latest())
      continue
    }

    proof merged.merge_stays_extra(
      plain, earlier, earlier_plain, extra, merge, tag, target, action, lower, upper,
    )
  }

  spec unseparated = merged
  make(edit merged, :link(:separate, tag, target))
  spec so_far = extra
  extra.push(merged.latest())
  proof merged.separation_leaves_no_trace(unseparated, plain, so_far, extra, merge, tag, target)
  prove every library: Library, broad: TagId {
    totals(library, merged, merged.latest(), broad) == totals(library, plain, plain.latest(), broad)
  } by {
    counts_match_without_merge(library, merged, plain, extra, broad)
  }

  outcomes = Outcomes { undone: merged, plain, extra }
  prove every library: Library, plain_library: Library {
    if has_same_posts(library, plain_library, outcomes.extra) {
      outcomes.trend_alike(library, plain_library)
    }
  } by {
    outcomes.trending_matches_without_merge(library, plain_library)
  }

  outcomes
}

test "both histories make the decisions that were accepted beside the merge" {
  later: List<Proposal<TagId>> = [
    :link(:nest, 1, 3),
    :link(:nest, 1, 2),
    :link(:merge, 4, 1),
    :link(:separate, 1, 2),
    :link(:nest, 2, 5),
  ]
  outcomes = with_and_without_merge(Arrangements.new(), 1, 2, later)
  expect (outcomes.undone.latest(), outcomes.plain.latest()) == (4, 2) and outcomes.extra == [1, 4]
  expect outcomes.undone.tags_under(4, 3).sorted() == [1, 3, 4]
  expect outcomes.plain.tags_under(2, 3).sorted() == [1, 3, 4]
}

test "the history without the merge skips a promotion that it doesn't need" {
  later: List<Proposal<TagId>> = [:promotion(1), :link(:merge, 3, 2), :promotion(3), :promotion(1)]
  outcomes = with_and_without_merge(Arrangements.new(), 1, 2, later)
  expect outcomes.extra == [1, 2, 5, 6]
  expect outcomes.undone.main_tags_among(6, [1, 2, 3]) == [1, 3]
  expect outcomes.plain.main_tags_among(2, [1, 2, 3]) == [1, 3]
}
