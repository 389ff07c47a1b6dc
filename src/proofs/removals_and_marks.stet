// The claims about what a removal or a mark may never do. The server never runs this code.
import ../arrangements { Arrangements, Version }
import ../counts { is_counted, totals }
import ../stories { Event, Library, Measure, StoryNumber }
import ../tags { TagId }
import ../trending { Subject }
import ./separation { agree_on }

// Whether both have the same posts and marks, whatever was marked and cleared before.
pub spec fn differ_only_in_removals(library: Library, other: Library) -> Bool {
  library.has_posts_of(other)
    and (every number: StoryNumber {
      library.spam.marks_story(number) == other.spam.marks_story(number)
    })
    and every reader: Text {
      library.spam.marks_reader(reader) == other.spam.marks_reader(reader)
    }
}

// Whether the same stories stand removed as well, whatever was removed and restored before.
pub spec fn stand_alike(library: Library, other: Library) -> Bool {
  differ_only_in_removals(library, other) and every number: StoryNumber {
    library.removals.stands(number) == other.removals.stands(number)
  }
}

// A restored story or a cleared mark leaves no trace in a count, or in the stories and the events
// that a trend is made from.
pub proof fn counts_keep_no_trace(
  library: Library,
  plain: Library,
  arrangements: Arrangements,
  version: Version,
  tag: TagId,
) {
  require stand_alike(library, plain)
  claim totals(library, arrangements, version, tag) == totals(plain, arrangements, version, tag)
  claim every number: StoryNumber {
    is_counted(library, arrangements, version, tag, number)
      == is_counted(plain, arrangements, version, tag, number)
  }

  claim every measure: Measure, number: StoryNumber {
    library.events_of(measure, number) == plain.events_of(measure, number)
  }

  library.has_the_same_events(plain)
  filter_same(
    library.numbers(),
    number => is_counted(library, arrangements, version, tag, number),
    number => is_counted(plain, arrangements, version, tag, number),
  )
}

// Nor does it leave one in the trending list.
pub proof fn trending_keeps_no_trace(subject: Subject, plain: Library, tag: TagId) {
  require stand_alike(subject.library, plain)
  claim agree_on(subject, Subject { ..subject, library: plain }, tag)

  // Neither has earned more than the other.
  removals_only_lower(subject, plain, tag)
  removals_only_lower(Subject { ..subject, library: plain }, subject.library, tag)
}

spec fn earned(subject: Subject, tag: TagId, number: StoryNumber) -> Int {
  subject.library.events_of(subject.measure, number)
    .count(event => subject.is_recent(tag, number, event))
}

// With more stories removed, a tag has earned no more, and is compared with just as much.
proof fn removals_only_lower(subject: Subject, fewer: Library, tag: TagId) {
  spec after = Subject { ..subject, library: fewer }

  require differ_only_in_removals(subject.library, fewer)
  require every number: StoryNumber {
    if subject.library.removals.stands(number) { fewer.removals.stands(number) }
  }

  claim after.recent(tag) <= subject.recent(tag) and after.previous(tag) == subject.previous(tag)

  subject.library.has_the_same_events(fewer)
  subject.library.lists_each_story_once()
  prove every number in fewer.numbers() {
    events = fewer.events_of(subject.measure, number)
    events.count(event => after.is_recent(tag, number, event))
        <= events.count(event => subject.is_recent(tag, number, event))
      and events.count(event => after.is_previous(tag, number, event))
        == events.count(event => subject.is_previous(tag, number, event))
  }

  prove fewer.numbers() == subject.library.numbers()
  prove after.recent(tag) == fewer.numbers().sum(number => earned(after, tag, number))
  prove subject.recent(tag) == fewer.numbers().sum(number => earned(subject, tag, number))
  prove every number in fewer.numbers() {
    earned(after, tag, number) <= earned(subject, tag, number)
  }
}

// Returns the library after a removal.
pub fn with_removal(library: Library, id: stories.ArchiveId, at: Moment?, now: Moment) -> Library {
  // Whatever its date, it puts no tag on the trending list for any period or arrangement.
  claim every subject: Subject, tag: TagId {
    if succeeds
        and identical(subject.library, library)
        and (Subject { ..subject, library: result }).is_rising(tag) {
      subject.is_rising(tag)
    }
  }

  var after = copy library
  after.set_removed(id, true, at, now)
  prove every subject: Subject, tag: TagId {
    if identical(subject.library, library)
        and (Subject { ..subject, library: after }).is_rising(tag) {
      subject.is_rising(tag)
    }
  } by {
    removals_only_lower(subject, after, tag)
  }

  after
}

test "a removal that's dated before a restoration changes nothing" {
  var library = Library.new()
  start = Moment.epoch()
  library.publish("s1", [1], none, start, 0)
  library.set_removed("s1", false, none, start + 2h)
  expect [1h, 2h, 3h].map(
    passed => with_removal(library, "s1", start + passed, start + 3h).hides(1)
  ) == [false, true, true]
}
