// How many stories and thanks a tag has.
import json { Json }
import ./arrangements { Arrangements, Version }
import ./periods { Period }
import ./stories { Library, Measure, StoryNumber }
import ./sums
import ./tags { TagId }

pub data Counts { stories: Int, thanks: Int }
pub Counts is Json

pub fn stories_under(
  library: Library,
  arrangements: Arrangements,
  version: Version,
  tag: TagId,
) -> Set<StoryNumber> {
  // It's a set, so a story is in it once, however many of its tags and their paths lead there.
  claim every number: StoryNumber {
    result.has(number)
      == (library.stories.row(number) is some(story)
        and any own in story.tags { arrangements.is_under(version, own, tag) })
  }

  library.tagged_with_any(arrangements.tags_under(version, tag))
}

// Whether some path leads from one of the story's present tags up to `tag`.
pub spec fn is_counted(
  library: Library,
  arrangements: Arrangements,
  version: Int,
  tag: TagId,
  number: StoryNumber,
) -> Bool {
  any own in library.present_tags(number) { arrangements.is_under(version, own, tag) }
}

// Whether these are the tag's counts, with each story and its thanks taken once.
pub spec fn Counts.are_of(
  self,
  library: Library,
  arrangements: Arrangements,
  version: Int,
  tag: TagId,
) -> Bool {
  under =
    library.numbers().filter(number => is_counted(library, arrangements, version, tag, number))
  @stories == under.size and @thanks == under.sum(number => library.thanks_total(number))
}

pub fn count(library: Library, arrangements: Arrangements, version: Version, tag: TagId) -> Counts {
  claim result.are_of(library, arrangements, version, tag)

  stories = stories_under(library, arrangements, version, tag).keys()
  spec under =
    library.numbers().filter(number => is_counted(library, arrangements, version, tag, number))
  proof library.lists_each_story_once()
  proof sums.same_members_permute(stories, under)
  proof permutation_sum(stories, under, number => library.thanks_total(number))
  Counts { stories: stories.size, thanks: stories.sum(story => library.thanks_count(story)) }
}

// How many of `stories` were published, or how many thanks they got, on each day of the period.
pub fn by_day(
  library: Library,
  stories: Set<StoryNumber>,
  measure: Measure,
  period: Period,
) -> List<Int> {
  var days = List.filled(period.day_count(), 0)
  for story in stories {
    for event in library.events(measure, story) {
      if period.day_of(event.at) is some(day) { days[day] += 1 }
    }
  }

  days
}
