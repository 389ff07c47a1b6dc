// Splits a tag's growth over a period into what's new, what was reorganized, and what was removed
// or restored.
part proofs/growth

import ./arrangements { Arrangements }
import ./credit { Scope }
import ./periods { Period }
import ./stories { Event, Library, Measure, StoryNumber }
import ./tags { TagId }

// `before` and `after` are the counts that the tag had at the period's start and end. What it has
// only at the end is `earned`, `restored` or `moved_in`, and what it had only at the start is
// `removed` or `moved_out`.
pub type Growth {
  pub readonly before: Int = 0,
  pub readonly after: Int = 0,
  pub readonly earned: Int = 0,
  pub readonly moved_in: Int = 0,
  pub readonly moved_out: Int = 0,
  pub readonly restored: Int = 0,
  pub readonly removed: Int = 0,
}
  claim @after == @before + @earned + @moved_in - @moved_out + @restored - @removed
  claim @restored >= 0 and @removed >= 0

pub fn Growth.reorganization(self) -> Int {
  claim @after - @before == @earned + result + @restored - @removed

  @moved_in - @moved_out
}

fn Growth.add(
  edit self,
  counted_before: Bool,
  counts_after: Bool,
  is_new: Bool,
  was_down: Bool,
  ends_down: Bool,
) {
  if counted_before { @before += 1 }
  if counts_after { @after += 1 }
  match (counted_before, counts_after) {
    (false, true) if is_new => @earned += 1
    (false, true) => if was_down { @restored += 1 } else { @moved_in += 1 }
    (true, false) => if ends_down { @removed += 1 } else { @moved_out += 1 }
    (true, true) | (false, false) => {}
  }
}

// A moment at which a period starts or ends, and what was under the tag then.
data Edge { at: Moment, scope: Scope }

fn Growth.add_story(
  edit self,
  library: Library,
  measure: Measure,
  story: StoryNumber,
  start: Edge,
  end: Edge,
) {
  spec earlier = old self
  claim library.stories.row(story) is not none
  claim every part: Part {
    @part(part)
      == earlier.part(part) + library.events_of(measure, story)
        .count(event => is_in_scope(part, library, start, end, story, event))
  }

  history = library.tag_history(story)
  was_under = start.scope.standing(history.before(start.at)).counts()
  standings = history.map(tags => end.scope.standing(tags))
  ends_under = standings.before(end.at).counts()
  prove ends_under == end.scope.covers(end.scope.version, library.tags_before(story, end.at))
  was_removed = library.removals.had_before(story, start.at)
  ends_removed = library.removals.had_before(story, end.at)
  events = library.events(measure, story)
  for done, event in events {
    invariant every part: Part {
      @part(part)
        == earlier.part(part)
          + events[..done].count(it => is_in_scope(part, library, start, end, story, it))
    }

    then = standings.before(event.judged_at())
    prove then.version == end.scope.version and every version: Int {
      then.holds(version) == end.scope.covers(version, history.before(event.judged_at()))
    }

    counted_before = was_under and not was_removed and event.at < start.at
    counts_after = ends_under and not ends_removed and event.at < end.at
    is_new = event.at >= start.at and then.had(event)
    was_down = was_removed and event.at < start.at

    // These tests are the parts' rules.
    prove counted_before == is_in_scope(:before, library, start, end, story, event)
      and counts_after == is_in_scope(:after, library, start, end, story, event)
      and (is_new and counts_after) == is_in_scope(:earned, library, start, end, story, event)
      and (was_down and counts_after) == is_in_scope(:restored, library, start, end, story, event)
      and (ends_removed and counted_before)
        == is_in_scope(:removed, library, start, end, story, event)
    @add(counted_before, counts_after, is_new, was_down, ends_removed)
  }
}

// The stories that may count at the period's start or end.
fn stories_at(library: Library, start: Edge, end: Edge) -> List<StoryNumber> {
  claim result.all_distinct(number => number)
  claim every number: StoryNumber {
    if start.has(library, number) or end.has(library, number) { result.has(number) }
  }

  tags = start.scope.tags() + end.scope.tags()
  prove every number: StoryNumber {
    (if start.has(library, number) {
      any tag in tags { library.tags_before(number, start.at).has(tag) }
    })
      and (if end.has(library, number) {
        any tag in tags { library.tags_before(number, end.at).has(tag) }
      })
  }

  library.ever_tagged_with_any(tags).keys()
}

// What a report on growth is about. `first` and `last` are the arrangements at its start and end.
pub spec data Subject {
  library: Library,
  arrangements: Arrangements,
  tag: TagId,
  start: Moment,
  first: Int,
  end: Moment,
  last: Int,
}

// Whether the tag counted the event at the period's start, by the story's tags then.
pub spec fn Subject.counts_before(self, number: StoryNumber, event: Event) -> Bool {
  event.at < @start
    and not @library.removals.stood_before(number, @start)
    and credit.counted(@arrangements, @first, @first, @library.tags_before(number, @start), @tag)
}

pub spec fn Subject.counts_after(self, number: StoryNumber, event: Event) -> Bool {
  event.at < @end
    and not @library.removals.stood_before(number, @end)
    and credit.counted(@arrangements, @last, @last, @library.tags_before(number, @end), @tag)
}

// Whether the event is in the period, and the tag had it, and counts it in the end by any path.
pub spec fn Subject.earns(self, number: StoryNumber, event: Event) -> Bool {
  event.at >= @start
    and @counts_after(number, event)
    and credit.had(@library, @arrangements, @last, @tag, number, event)
}

// Whether the tag counted it at the start, and its story stands removed at the end, with any tags.
pub spec fn Subject.is_removed(self, number: StoryNumber, event: Event) -> Bool {
  @counts_before(number, event) and @library.removals.stood_before(number, @end)
}

// Whether it's older than the period and counts at the end, and its story stood removed at the
// start, with any tags.
pub spec fn Subject.is_restored(self, number: StoryNumber, event: Event) -> Bool {
  event.at < @start
    and @counts_after(number, event)
    and @library.removals.stood_before(number, @start)
}

// Whether the numbers are just what they should be, out of all the events.
pub spec fn Growth.is_of(self, subject: Subject, measure: Measure) -> Bool {
  opaque
  library = subject.library
  @before == library.tally(measure, (number, event) => subject.counts_before(number, event))
    and @after == library.tally(measure, (number, event) => subject.counts_after(number, event))
    and @earned == library.tally(measure, (number, event) => subject.earns(number, event))
    and @removed == library.tally(measure, (number, event) => subject.is_removed(number, event))
    and @restored == library.tally(measure, (number, event) => subject.is_restored(number, event))
}

pub fn split(
  library: Library,
  arrangements: Arrangements,
  tag: TagId,
  measure: Measure,
  period: Period,
) -> Growth {
  spec subject = Subject {
    library,
    arrangements,
    tag,
    start: period.start(),
    first: arrangements.before(period.start()),
    end: period.end(),
    last: arrangements.before(period.end()),
  }

  claim result.is_of(subject, measure)

  (first, last) = (arrangements.before(period.start()), arrangements.before(period.end()))
  start = Edge { at: period.start(), scope: credit.scope_of(arrangements, first, first, tag) }

  // An event's arrangement can be older than `first`, if the archive's clock was ahead.
  end = Edge { at: period.end(), scope: credit.scope_of(arrangements, Int.min_value(), last, tag) }
  stories = stories_at(library, start, end)
  prove every part: Part, number: StoryNumber, event: Event {
    is_in_scope(part, library, start, end, number, event) == subject.is_in(part, number, event)
  }

  var growth = Growth {}
  for done, story in stories {
    invariant every i in 0..done { library.stories.row(stories[i]) is not none }
    invariant every part: Part {
      growth.part(part) == stories[..done].sum(number => subject.share(part, measure, number))
    }

    growth.add_story(library, measure, story, start, end)
  }

  prove every part: Part, number: StoryNumber, event: Event {
    if is_in_scope(part, library, start, end, number, event) { stories.has(number) }
  }

  proof growth.misses_nothing(subject, measure, stories)
  growth
}
