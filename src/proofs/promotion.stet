// The claims about what a promotion may never do. The server never runs this code.
import ../arrangements { Arrangements, Way }
import ../counts { is_counted, totals }
import ../credit
import ../growth
import ../stories { Event, Library, Measure, StoryNumber }
import ../tags { TagId }

// Whether every path is as it was in `earlier`, whose latest arrangement stands in for a later one.
pub spec fn has_same_paths(after: Arrangements, earlier: Arrangements) -> Bool {
  opaque
  every way: Way, from: TagId, to: TagId {
    after.reaches(way, from, to) == earlier.reaches(way.up_to(earlier.latest()), from, to)
  }
}

// The same report before the promotion, when a period couldn't start or end with it.
pub spec fn without_promotion(subject: growth.Subject, earlier: Arrangements) -> growth.Subject {
  growth.Subject {
    ..subject,
    arrangements: earlier,
    first: min(subject.first, earlier.latest()),
    last: min(subject.last, earlier.latest()),
  }
}

// Returns the arrangements after a promotion.
pub fn with_promotion(earlier: Arrangements, promoted: TagId) -> Arrangements {
  proved require earlier.is_valid()

  // Every tag has the same counts, and the same stories to make a trend from.
  claim every library: Library, tag: TagId {
    if succeeds {
      totals(library, result, result.latest(), tag)
        == totals(library, earlier, earlier.latest(), tag)
    }
  }

  claim every library: Library, tag: TagId, number: StoryNumber {
    if succeeds {
      is_counted(library, result, result.latest(), tag, number)
        == is_counted(library, earlier, earlier.latest(), tag, number)
    }
  }

  // It has the same growth, in any period.
  claim every subject: growth.Subject, measure: Measure, split: growth.Growth {
    if succeeds and identical(subject.arrangements, result) {
      split.is_of(subject, measure) == split.is_of(without_promotion(subject, earlier), measure)
    }
  }

  var after = copy earlier
  _ = after.decide(:promotion(promoted), by: "", now: Moment.epoch())
  prove every way: Way, from: TagId, to: TagId {
    after.reaches(way, from, to) == earlier.reaches(way.up_to(earlier.latest()), from, to)
  } by {
    after.promotion_leaves_paths(earlier, promoted, way)
  }

  prove every library: Library, tag: TagId {
    totals(library, after, after.latest(), tag) == totals(library, earlier, earlier.latest(), tag)
  } by {
    counts.same_tags_same_totals(library, after, earlier, tag)
  }

  prove every subject: growth.Subject, measure: Measure, split: growth.Growth {
    if identical(subject.arrangements, after) {
      split.is_of(subject, measure) == split.is_of(without_promotion(subject, earlier), measure)
    }
  } by {
    growth_stays(subject, earlier, measure, split)
  }

  after
}

proof fn growth_stays(
  subject: growth.Subject,
  earlier: Arrangements,
  measure: Measure,
  split: growth.Growth,
) {
  spec plain = without_promotion(subject, earlier)
  spec today = earlier.latest()

  require has_same_paths(subject.arrangements, earlier)

  claim split.is_of(subject, measure) == split.is_of(plain, measure)

  prove every version: Int, seen_from: Int, tags: List<TagId> {
    credit.counted(subject.arrangements, version, seen_from, tags, subject.tag)
      == credit.counted(earlier, min(version, today), min(seen_from, today), tags, subject.tag)
  }

  prove subject.counts_just_as(plain)
  split.same_events_same_growth(subject, plain, measure)
}

test "a promotion leaves the same tags under each" {
  var earlier = Arrangements.new()
  _ = earlier.decide(:link(:nest, 2, 3), "vera", Moment.epoch())
  _ = earlier.decide(:link(:merge, 1, 2), "vera", Moment.epoch())
  after = with_promotion(earlier, 1)
  expect after.main_tag(3, 2) == 1
  expect [1, 2, 3].map(tag => after.tags_under(3, tag).sorted()) == [[1, 2], [1, 2], [1, 2, 3]]
}
