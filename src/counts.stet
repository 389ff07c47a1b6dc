// How many stories and thanks a tag has.
import json { Json }
import ./arrangements { Arrangements, Version }
import ./stories { Library, StoryNumber }
import ./tags { TagId }

pub data Counts { stories: Int, thanks: Int }
pub Counts is Json

pub fn stories_under(
  library: Library,
  arrangements: Arrangements,
  version: Version,
  tag: TagId,
) -> Set<StoryNumber> {
  library.tagged_with_any(arrangements.walk(version, :down, tag).keys())
}

pub fn count(library: Library, arrangements: Arrangements, version: Version, tag: TagId) -> Counts {
  stories = stories_under(library, arrangements, version, tag)
  Counts { stories: stories.size, thanks: stories.keys().sum(story => library.thanks_count(story)) }
}
