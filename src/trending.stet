// Which tags are rising: those that earned more in a period than they had in the one before it.
//
// Every doubt counts against the tag. The recent count has only what the tag earned. The previous
// one has all that it had, and all that the report's arrangement puts under it, so a merge adds a
// tag's past along with its present, and an unnesting doesn't take it away. Nor does a removal.
//
// This file defines the list. Its events are read by trending/activity.stet, and then each tag is
// counted in one of two ways. A tag that a decision has named needs a walk through the arrangements
// (trending/named_tags.stet). Any other is a lone tag, and takes a short cut, which saves most of
// the time and memory (trending/lone_tags.stet). Both ways are proved to meet the one definition.
part trending/activity, trending/lone_tags, trending/named_tags
part proofs/trending, proofs/trending_lone_tags, proofs/trending_named_tags

import ./arrangements { Arrangements, Version, is_found }
import ./credit { Scope }
import ./periods { Period }
import ./proofs/sums
import ./stories { Event, Library, Measure, StoryNumber }
import ./tags { TagId }

pub data Momentum { recent: Int = 0, previous: Int = 0 }

pub fn Momentum.rise(self) -> Int { @recent - @previous }

fn Momentum.add(edit self, other: Momentum) {
  @recent += other.recent
  @previous += other.previous
}

// What a trending list is about. The period before runs from `earliest` until `start`.
pub spec data Subject {
  library: Library,
  arrangements: Arrangements,
  version: Int,
  measure: Measure,
  earliest: Moment,
  start: Moment,
  end: Moment,
}

// Whether a story with these tags is under `tag` in the report's arrangement.
pub spec fn Subject.is_under(self, tags: [TagId], tag: TagId) -> Bool {
  credit.counted(@arrangements, @version, @version, tags, tag)
}

pub spec fn Subject.had(self, tag: TagId, number: StoryNumber, event: Event) -> Bool {
  credit.had(@library, @arrangements, @version, tag, number, event)
}

// Whether the event is in the period, and the tag had it, and its story counts there now.
pub spec fn Subject.is_recent(self, tag: TagId, number: StoryNumber, event: Event) -> Bool {
  @start <= event.at < @end
    and @had(tag, number, event)
    and @is_under(@library.latest_tags(number), tag)
    and not @library.removals.stands(number)
}

// Whether it's in the period before, and the tag had it, or the story's tags then or now are under
// it. It doesn't matter whether the story has been removed.
pub spec fn Subject.is_previous(self, tag: TagId, number: StoryNumber, event: Event) -> Bool {
  @earliest <= event.at < @start
    and (@had(tag, number, event)
      or @is_under(@library.tags_before(number, event.judged_at()), tag)
      or @is_under(@library.latest_tags(number), tag))
}

pub spec fn Subject.recent(self, tag: TagId) -> Int {
  opaque
  @library.tally(@measure, (number, event) => @is_recent(tag, number, event))
}

pub spec fn Subject.previous(self, tag: TagId) -> Int {
  opaque
  @library.tally(@measure, (number, event) => @is_previous(tag, number, event))
}

pub spec fn Subject.is_rising(self, tag: TagId) -> Bool {
  @arrangements.is_main(@version, tag) and @recent(tag) > @previous(tag)
}

pub spec fn Subject.count_had(self, tag: TagId, from: Moment, until: Moment) -> Int {
  opaque
  @library.tally(@measure, (number, event) => from <= event.at < until and @had(tag, number, event))
}

// Whether something was published or thanked in the period, and the tags that the story had then
// led to `tag` by the decisions that stood then.
pub spec fn Subject.has_news_under(self, tag: TagId) -> Bool {
  opaque
  any number in @library.numbers() {
    any event in @library.events_of(@measure, number) {
      @start <= event.at < @end and @had(tag, number, event)
    }
  }
}

// Returns the main tags that are rising, in no particular order.
pub fn rising(
  library: Library,
  arrangements: Arrangements,
  version: Version,
  measure: Measure,
  period: Period,
) -> List<(TagId, Momentum)> {
  spec subject = Subject {
    library,
    arrangements,
    version,
    measure,
    earliest: period.start() - (period.end() - period.start()),
    start: period.start(),
    end: period.end(),
  }

  // Every rising tag is listed once, with the right numbers, and no other is.
  claim every tag: TagId {
    subject.is_rising(tag) == any listed in result { listed.0 == tag }
  }

  claim result.all_distinct(listed => listed.0)
  claim every (tag, momentum) in result {
    momentum.recent == subject.recent(tag) and momentum.previous == subject.previous(tag)
  }

  // Reorganization alone never lists a tag.
  claim every (tag, _) in result { subject.has_news_under(tag) }

  // Nor does anything list a tag that had no more in the period than in the one before.
  claim every (tag, _) in result {
    subject.count_had(tag, subject.start, subject.end)
      > subject.count_had(tag, subject.earliest, subject.start)
  }

  (start, end) = (period.start(), period.end())
  activity = Activity.of(library, measure, start - (end - start), end)
  FirstPass { rising_lone, named } = activity.first_pass(arrangements, start)
  rising_named = activity.rising_named(arrangements, version, named, start, proof_only(subject))
  proof activity.lone_tags_are_listed(subject, rising_lone)
  prove every tag: TagId {
    if subject.is_rising(tag) {
      subject.has_news_under(tag)
        and subject.count_had(tag, start, end) > subject.count_had(tag, subject.earliest, start)
    }
  } by {
    subject.a_rise_is_news(tag)
  }

  rising_named + rising_lone
}
