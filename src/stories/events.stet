// The publications and thanks that reports count. Spam is left out of all of them here.
part of stories

// What a report counts.
pub type Measure = stories | thanks

// Whether the story is removed, or is marked as spam.
pub spec fn Library.is_hidden(self, number: StoryNumber) -> Bool {
  @removals.stands(number) or @spam.marks_story(number)
}

pub fn Library.hides(self, number: StoryNumber) -> Bool {
  claim result == @is_hidden(number)

  @removals.has(number) or @spam.has_story(number)
}

pub spec fn Library.numbers(self) -> List<StoryNumber> { @stories.entries().map(row => row.0) }

// How many of all the publications, or all the thanks, pass a test. Each is looked at once,
// and spam isn't among them.
pub spec fn Library.tally(self, measure: Measure, passes: fn(StoryNumber, Event) -> Bool) -> Int {
  @numbers().sum(number => @events_of(measure, number).count(event => passes(number, event)))
}

// A story's publication, or all of its thanks. Spam was never real, so it has none.
pub spec fn Library.events_of(self, measure: Measure, number: StoryNumber) -> List<Event> {
  if @spam.marks_story(number) { return [] }
  match measure {
    :stories => if @stories.row(number) is some(story) { [story.published] } else { [] }
    :thanks => @real_thanks(number)
  }
}

// Every report is made from these events. They're all that was posted but spam, and no spam.
pub proof fn Library.spam_is_no_event(self, number: StoryNumber, event: Event) {
  spec is_real = not @spam.marks_story(number)
  claim @events_of(:stories, number).has(event)
    == (is_real and @stories.row(number)?.published == event)
  claim @events_of(:thanks, number).has(event)
    == (is_real and any reader: Text {
      @thanks.row((number, reader)) == event and not @spam.marks_reader(reader)
    })

  claim if is_real { @thanks_total(number) == @events_of(:thanks, number).size }
}

// The story's thanks from readers who aren't marked.
pub spec fn Library.real_thanks(self, number: StoryNumber) -> List<Event> {
  thanks_in(@thanks.entries().filter(row => not @spam.marks_reader(row.0.1)), number)
}

spec fn thanks_in(rows: [(ThanksKey, Event)], number: StoryNumber) -> List<Event> {
  rows.filter(row => row.0.0 == number).map(row => row.1)
}

pub spec fn Library.thanks_total(self, number: StoryNumber) -> Int { @real_thanks(number).size }

pub fn Library.thanks_count(self, number: StoryNumber) -> Int {
  claim result == @thanks_total(number)

  // Only the walk's plan tells a proof which rows `count_under` counts.
  walk = @thanks.all().under(number)
  posted = @thanks.count_under(number)
  spec own = walk.plan.rows
  prove posted == own.size()
  proof @has_that_many_thanks(number, own.keys())
  if @spam.reader_count() == 0 {
    proof @marks_take_one_each(number, [])
    return posted
  }

  // This goes through the story's thanks or the marked readers, whichever are fewer.
  if posted < @spam.reader_count() {
    keys = walk.keys()
    proof @has_that_many_thanks(number, keys)
    return keys.count(key => not @spam.has_reader(key.1))
  }

  marked = @spam.marked_readers()
  proof @marks_take_one_each(number, marked)
  posted - marked.count(reader => @thanks.has((number, reader)))
}

pub fn Library.events(self, measure: Measure, number: StoryNumber) -> List<Event> {
  claim is_permutation(result, @events_of(measure, number))

  if @spam.has_story(number) { return [] }
  match measure {
    :stories => [@story(number).published]
    :thanks => @thanks_for(number)
  }
}

fn Library.thanks_for(self, number: StoryNumber) -> List<Event> {
  claim is_permutation(result, @real_thanks(number))

  spec var seen = List<(ThanksKey, Event)>()
  var found = List<Event>()
  has_marks = @spam.reader_count() > 0  // Without any, no reader's name has to be read.
  for row in @thanks.all().under(number) {
    invariant are_storable(seen)
    invariant found == thanks_in(seen, number) and seen.all_distinct(it => it.0)
    invariant every key: ThanksKey, event: Event {
      seen.has((key, event))
        == (key.0 == number
          and @thanks.row(key) == event
          and not @spam.marks_reader(key.1)
          and not _rest.rows_left().has(key))
    }

    if has_marks and @spam.has_reader(row.key().1) { continue }
    spec seen = seen + [(row.key(), row.value())]
    found.push(row.value())
  }

  proof @has_each_thanks_once(seen, number, _ => true)
  found
}

// The publications or thanks from `start` until just before `end`, by story.
pub fn Library.events_between(
  self,
  measure: Measure,
  start: Moment,
  end: Moment,
) -> Map<StoryNumber, List<Event>> {
  claim every number: StoryNumber {
    is_permutation(
      result.get(number) else [],
      @events_of(measure, number).filter(event => start <= event.at < end),
    )
  }

  match measure {
    :stories => @publications_between(start, end)
    :thanks => @thanks_between(start, end)
  }
}

fn Library.publications_between(self, start: Moment, end: Moment) -> Map<StoryNumber, List<Event>> {
  claim every number: StoryNumber {
    (result.get(number) else [])
      == @events_of(:stories, number).filter(event => start <= event.at < end)
  }

  var found = Map<StoryNumber, List<Event>>()
  for row in @stories.all_by(it => it.published).from(start).before(end) {
    invariant every number, events in found {
      @stories.row(number) is some(story)
        and not @spam.marks_story(number)
        and events == [story.published]
        and start <= story.published.at < end
    }

    invariant every number: StoryNumber {
      if @stories.row(number) is some(story) and start <= story.published.at < end {
        @spam.marks_story(number) or found.has(number) or _rest.rows_left().has(number)
      }
    }

    published = row.read(story => story.published)
    if not (start <= published.at < end) { panic("a walk gives only the rows in its range") }
    if not @spam.has_story(row.key()) { found[row.key()] = [published] }
  }

  found
}

fn Library.thanks_between(self, start: Moment, end: Moment) -> Map<StoryNumber, List<Event>> {
  claim every number: StoryNumber {
    is_permutation(
      result.get(number) else [],
      @events_of(:thanks, number).filter(event => start <= event.at < end),
    )
  }

  spec var seen = List<(ThanksKey, Event)>()
  var found = Map<StoryNumber, List<Event>>(), last: (Moment, ThanksKey)? = none
  for row in @thanks.all_by(it => it.at).from(start).before(end) {
    invariant every number: StoryNumber { (found.get(number) else []) == thanks_in(seen, number) }
    invariant seen.all_distinct(it => it.0) and are_storable(seen)
    invariant every (key, event) in seen {
      @thanks.row(key) == event
        and not @is_spam(key)
        and start <= event.at < end
        and last is some(place)
        and (event.at, key) <= place
    }

    invariant every key: ThanksKey {
      if @thanks.row(key) is some(event) and start <= event.at < end {
        @is_spam(key) or seen.has((key, event)) or _rest.rows_left().has(key)
      }
    }

    (key, event) = (row.key(), row.value())

    // The store promises this order, but doesn't tell a proof that no row comes twice.
    if last is some(place) and (event.at, key) <= place {
      panic("a walk gives each row once, in order")
    }

    if not (@spam.has_story(key.0) or @spam.has_reader(key.1)) {
      spec seen = seen + [(key, event)]
      found.get_or_insert(key.0, []).push(event)
    }

    last = (event.at, key)
  }

  prove every key: ThanksKey, event: Event {
    seen.has((key, event))
      == (@thanks.row(key) == event and not @is_spam(key) and start <= event.at < end)
  }

  prove every number: StoryNumber {
    is_permutation(
      thanks_in(seen, number),
      @events_of(:thanks, number).filter(event => start <= event.at < end),
    )
  } by {
    own = seen.filter(row => row.0.0 == number)
    prove own.size == (found.get(number) else []).size
    prove are_storable(own)
    prove own.all_distinct(row => row.0)
    prove every reader: Text, event: Event {
      own.has(((number, reader), event)) == seen.has(((number, reader), event))
    }

    if not @spam.marks_story(number) {
      @has_each_thanks_once(own, number, event => start <= event.at < end)
    }

    prove thanks_in(own, number) == thanks_in(seen, number)
  }

  found
}
