// How many stories and thanks a tag has.
import json { Json }
import ./arrangements { Arrangements, Version }
import ./periods { Period }
import ./stories { Event, Library, Measure, StoryNumber }
import ./proofs/sums
import ./tags { TagId }

pub data Counts { stories: Int, thanks: Int }
pub Counts is Json

pub fn Counts.plus(self, other: Counts) -> Counts {
  Counts { stories: @stories + other.stories, thanks: @thanks + other.thanks }
}

pub fn Counts.minus(self, other: Counts) -> Counts {
  Counts { stories: @stories - other.stories, thanks: @thanks - other.thanks }
}

pub fn stories_under(
  library: Library,
  arrangements: Arrangements,
  version: Version,
  tag: TagId,
) -> Set<StoryNumber> {
  // It's a set, so a story is in it once, however many of its tags and their paths lead there.
  claim every number: StoryNumber {
    result.has(number)
      == (library.stories.row(number) is some(story)
        and not library.is_hidden(number)
        and any own in story.tags { arrangements.is_under(version, own, tag) })
  }

  var found = library.tagged_with_any(arrangements.tags_under(version, tag))
  found.retain(number => not library.hides(number))
  found
}

// Whether the story isn't hidden, and some path leads from one of its present tags up to `tag`.
pub spec fn is_counted(
  library: Library,
  arrangements: Arrangements,
  version: Int,
  tag: TagId,
  number: StoryNumber,
) -> Bool {
  not library.is_hidden(number)
    and any own in library.present_tags(number) { arrangements.is_under(version, own, tag) }
}

// The tag's stories and thanks, out of all that there are, with each story taken once.
pub spec fn totals(
  library: Library,
  arrangements: Arrangements,
  version: Int,
  tag: TagId,
) -> (Int, Int) {
  opaque
  under =
    library.numbers().filter(number => is_counted(library, arrangements, version, tag, number))
  (under.size, under.sum(number => library.thanks_total(number)))
}

pub spec fn Counts.pair(self) -> (Int, Int) { (@stories, @thanks) }

// A tag's counts depend only on which tags are under it.
pub proof fn same_tags_same_totals(library: Library, a: Arrangements, b: Arrangements, tag: TagId) {
  require every own: TagId {
    a.is_under(a.latest(), own, tag) == b.is_under(b.latest(), own, tag)
  }

  claim totals(library, a, a.latest(), tag) == totals(library, b, b.latest(), tag)

  filter_same(
    library.numbers(),
    number => is_counted(library, a, a.latest(), tag, number),
    number => is_counted(library, b, b.latest(), tag, number),
  )
}

pub fn count(library: Library, arrangements: Arrangements, version: Version, tag: TagId) -> Counts {
  claim result.pair() == totals(library, arrangements, version, tag)

  stories = stories_under(library, arrangements, version, tag)
  proof totals_are_of_the_counted(library, arrangements, version, tag)
  total(library, stories)
}

// How many of all the stories pass a test, and how many thanks those have.
pub spec fn totals_where(library: Library, passes: fn(StoryNumber) -> Bool) -> (Int, Int) {
  (
    library.numbers().sum(number => if passes(number) { 1 } else { 0 }),
    library.numbers().sum(number => if passes(number) { library.thanks_total(number) } else { 0 }),
  )
}

pub proof fn totals_are_of_the_counted(
  library: Library,
  arrangements: Arrangements,
  version: Version,
  tag: TagId,
) {
  claim totals(library, arrangements, version, tag)
    == totals_where(library, number => is_counted(library, arrangements, version, tag, number))
}

pub spec fn are_stored(library: Library, stories: Set<StoryNumber>) -> Bool {
  every number in stories { library.stories.row(number) is not none }
}

pub proof fn set_adds_up(library: Library, stories: Set<StoryNumber>) {
  require are_stored(library, stories)
  claim totals_where(library, number => stories.has(number))
    == (stories.size, stories.keys().sum(number => library.thanks_total(number)))

  among = library.numbers().filter(number => stories.has(number))
  library.lists_each_story_once()
  sums.same_members_permute(stories.keys(), among)
  permutation_sum(stories.keys(), among, number => library.thanks_total(number))
}

pub fn total(library: Library, stories: Set<StoryNumber>) -> Counts {
  proved require are_stored(library, stories)
  claim result.pair() == totals_where(library, number => stories.has(number))

  proof set_adds_up(library, stories)
  Counts { stories: stories.size, thanks: stories.keys().sum(story => library.thanks_count(story)) }
}

// How many of `stories` were published, or how many thanks they got, on each day of the period.
pub fn by_day(
  library: Library,
  stories: Set<StoryNumber>,
  measure: Measure,
  period: Period,
) -> List<Int> {
  proved require every number in stories { library.stories.row(number) is not none }
  claim result.size == period.day_count()
  claim every day in 0..result.size {
    result[day] == library.tally(
      measure,
      (number, event) => stories.has(number) and period.day_of(event.at) == day,
    )
  }

  numbers = stories.keys()
  var days = List.filled(period.day_count(), 0)
  for done, story in numbers {
    invariant days.size == period.day_count()
    invariant every day in 0..days.size {
      days[day]
        == numbers[..done].sum(number => on_day(library, stories, measure, period, day, number))
    }

    events = library.events(measure, story)
    prove stories.has(story)
    prove every day in 0..days.size {
      events.count(event => period.day_of(event.at) == day)
        == on_day(library, stories, measure, period, day, story)
    } by {
      prove events.count(event => period.day_of(event.at) == day)
        == library.events_of(measure, story).count(event => period.day_of(event.at) == day)
    }

    add_by_day(edit days, events, period)
  }

  prove every day in 0..days.size {
    days[day]
      == library.numbers().sum(number => on_day(library, stories, measure, period, day, number))
  } by {
    library.lists_each_story_once()
    prove numbers.all_distinct(number => number)
    prove every number in numbers { library.stories.row(number) is not none }
    prove every number in library.numbers() { stories.has(number) == numbers.has(number) }
    library.skips_only_zeros(
      numbers,
      number => on_day(library, stories, measure, period, day, number),
    )
  }

  days
}

spec fn on_day(
  library: Library,
  stories: Set<StoryNumber>,
  measure: Measure,
  period: Period,
  day: Int,
  number: StoryNumber,
) -> Int {
  library.events_of(measure, number)
    .count(event => stories.has(number) and period.day_of(event.at) == day)
}

fn add_by_day(edit days: List<Int>, events: [Event], period: Period) {
  spec earlier = old days
  claim days.size == earlier.size
  claim every day in 0..days.size {
    days[day] == earlier[day] + events.count(event => period.day_of(event.at) == day)
  }

  for done, event in events {
    invariant every day in 0..days.size {
      days[day] == earlier[day] + events[..done].count(it => period.day_of(it.at) == day)
    }

    if period.day_of(event.at) is some(day) { days[day] += 1 }
  }
}
