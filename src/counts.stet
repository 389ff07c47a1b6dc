// How many stories and thanks a tag has.
import json { Json }
import ./arrangements { Arrangements, Version }
import ./periods { Period }
import ./stories { Library, Measure, StoryNumber }
import ./tags { TagId }

pub data Counts { stories: Int, thanks: Int }
pub Counts is Json

pub fn stories_under(
  library: Library,
  arrangements: Arrangements,
  version: Version,
  tag: TagId,
) -> Set<StoryNumber> {
  // It's a set, so a story is in it once, however many of its tags and their paths lead there.
  claim every number: StoryNumber {
    result.has(number)
      == (library.stories.row(number) is some(story)
        and any own in story.tags { arrangements.is_under(version, own, tag) })
  }

  library.tagged_with_any(arrangements.tags_under(version, tag))
}

pub fn count(library: Library, arrangements: Arrangements, version: Version, tag: TagId) -> Counts {
  spec under = stories_under(library, arrangements, version, tag)
  claim result.stories == under.size
  claim result.thanks == under.keys().sum(story => library.thanks_count(story))

  stories = stories_under(library, arrangements, version, tag)
  Counts { stories: stories.size, thanks: stories.keys().sum(story => library.thanks_count(story)) }
}

// How many of `stories` were published, or how many thanks they got, on each day of the period.
pub fn by_day(
  library: Library,
  stories: Set<StoryNumber>,
  measure: Measure,
  period: Period,
) -> List<Int> {
  var days = List.filled(period.day_count(), 0)
  for story in stories {
    for event in library.events(measure, story) {
      if period.day_of(event.at) is some(day) { days[day] += 1 }
    }
  }

  days
}
