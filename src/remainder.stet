// What some broad tags have, apart from what's under one tag that's below them all. It's read from
// the store once, so counting each of them visits only its own part, and only in memory.
import ./arrangements { Arrangements, Version }
import ./counts { Counts }
import ./stories { Library, StoryNumber }
import ./tags { TagId }

// The tags that are directly under one tag, and the stories that have it.
data Branch { narrower: List<TagId>, stories: List<StoryNumber> }

pub type Remainder { branches: Map<TagId, Branch>, thanks: Map<StoryNumber, Int> }

// This leaves out the tags under `base`, and their stories, which are `shared`.
pub fn Remainder.of(
  library: Library,
  arrangements: Arrangements,
  version: Version,
  broad_tags: [TagId],
  base: TagId,
  shared: Set<StoryNumber>,
) -> Remainder {
  under_base = Set.of(arrangements.tags_under(version, base))
  tags = arrangements.walk(version, :down, broad_tags).filter(tag => not under_base.has(tag))
  var thanks = Map<StoryNumber, Int>()
  for story in library.tagged_with_any(tags) {
    if not (shared.has(story) or library.hides(story)) {
      thanks[story] = library.thanks_count(story)
    }
  }

  var branches = Map<TagId, Branch>()
  for tag in tags {
    branches[tag] = Branch {
      narrower: arrangements.directly_under(version, tag),
      stories: library.tagged_with(tag).filter(story => thanks.has(story)),
    }
  }

  Remainder { branches, thanks }
}

pub fn Remainder.stories_under(self, broad: TagId) -> Set<StoryNumber> {
  var stories = Set<StoryNumber>(), seen = Set<TagId>(), waiting: List<TagId> = [broad]
  while waiting.pop() is some(tag) {
    branch = @branches.get(tag) else continue
    if not seen.add(tag) { continue }
    stories.extend(branch.stories)
    waiting.extend(branch.narrower)
  }

  stories
}

pub fn Remainder.total(self, stories: Set<StoryNumber>) -> Counts {
  Counts { stories: stories.size, thanks: stories.keys().sum(story => @thanks[story]) }
}
