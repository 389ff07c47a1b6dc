// How many stories and thanks a tag has.
import json { Json }
import ./arrangements { Arrangements, Version }
import ./periods { Period }
import ./stories { Library, Measure, StoryNumber }
import ./tags { TagId }

pub data Counts { stories: Int, thanks: Int }
pub Counts is Json

pub fn stories_under(
  library: Library,
  arrangements: Arrangements,
  version: Version,
  tag: TagId,
) -> Set<StoryNumber> {
  library.tagged_with_any(arrangements.walk(version, :down, [tag]).keys())
}

pub fn count(library: Library, arrangements: Arrangements, version: Version, tag: TagId) -> Counts {
  stories = stories_under(library, arrangements, version, tag)
  Counts { stories: stories.size, thanks: stories.keys().sum(story => library.thanks_count(story)) }
}

// How many of `stories` were published, or how many thanks they got, on each day of the period.
pub fn by_day(
  library: Library,
  stories: Set<StoryNumber>,
  measure: Measure,
  period: Period,
) -> List<Int> {
  var days = List.filled(period.day_count(), 0)
  for story in stories {
    for event in library.events(measure, story) {
      if period.day_of(event.at) is some(day) { days[day] += 1 }
    }
  }

  days
}
