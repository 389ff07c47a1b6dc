// What some broad tags have, apart from what's under one tag that's below them all. It's read from
// the store once, so counting each of them visits only its own part, and only in memory.
part proofs/remainder

import ./arrangements { Arrangements, Version }
import ./counts { Counts, is_counted, totals_where }
import ./stories { Library, StoryNumber }
import ./tags { TagId }

// What a remainder is of.
pub spec data Subject {
  library: Library,
  arrangements: Arrangements,
  version: Int,
  broad_tags: List<TagId>,
  base: TagId,
}

// Whether the story counts under `broad`, and not under the base.
pub spec fn Subject.is_own(self, broad: TagId, number: StoryNumber) -> Bool {
  is_counted(@library, @arrangements, @version, broad, number)
    and not is_counted(@library, @arrangements, @version, @base, number)
}

// The tags that are directly under one tag, and the stories that have it.
data Branch { narrower: List<TagId>, stories: List<StoryNumber> }

fn Branch.of(
  library: Library,
  arrangements: Arrangements,
  version: Version,
  tag: TagId,
  among: Set<StoryNumber>,
) -> Branch {
  claim every lower: TagId {
    result.narrower.has(lower) == arrangements.is_directly_under(version, lower, tag)
  }

  claim every number: StoryNumber {
    result.stories.has(number) == (among.has(number) and library.present_tags(number).has(tag))
  }

  stories = library.tagged_with(tag).filter(story => among.has(story))
  Branch { narrower: arrangements.directly_under(version, tag), stories }
}

pub type Remainder {
  branches: Map<TagId, Branch>,
  thanks: Map<StoryNumber, Int>,
  pub readonly subject: ProofOnly<Subject>,
}
  claim @subject.has_branches(@branches) and @subject.has_thanks(@thanks)

// This leaves out the tags under `base`, and their stories, which are `shared`.
pub fn Remainder.of(
  library: Library,
  arrangements: Arrangements,
  version: Version,
  broad_tags: [TagId],
  base: TagId,
  shared: Set<StoryNumber>,
) -> Remainder {
  spec subject = Subject { library, arrangements, version, broad_tags, base }
  proved require every number: StoryNumber {
    shared.has(number) == is_counted(library, arrangements, version, base, number)
  }

  claim identical(result.subject, subject)

  under_base = Set.of(arrangements.tags_under(version, base))
  tags = arrangements.walk(version, :down, broad_tags).filter(tag => not under_base.has(tag))
  proof arrangements.down_mirrors_up(version, version)
  prove every tag: TagId { tags.has(tag) == subject.has_tag(tag) }

  var stories = library.tagged_with_any(tags)
  stories.retain(story => not (shared.has(story) or library.hides(story)))
  prove every number: StoryNumber { stories.has(number) == subject.has_story(number) }
  var thanks = Map<StoryNumber, Int>()
  for story in stories { thanks[story] = library.thanks_count(story) }
  prove subject.has_thanks(thanks)

  var branches = Map<TagId, Branch>()
  for done, tag in tags {
    invariant every other: TagId { branches.has(other) == tags[..done].has(other) }
    invariant every other, branch in branches { subject.is_branch(other, branch) }

    branches[tag] = Branch.of(library, arrangements, version, tag, stories)
  }

  Remainder { branches, thanks, subject: proof_only(subject) }
}

pub fn Remainder.stories_under(self, broad: TagId) -> Set<StoryNumber> {
  proved require @subject.broad_tags.has(broad)
  claim every number: StoryNumber { result.has(number) == @subject.is_own(broad, number) }
  claim every number in result { @subject.has_story(number) }

  proof @subject.arrangements.under_is_transitive(@subject.version, broad)
  var stories = Set<StoryNumber>(), seen = Set<TagId>(), waiting: List<TagId> = [broad]
  while waiting.pop() is some(tag) {
    invariant every other in waiting { @subject.is_under(other, broad) }
    invariant @has_walked(broad, seen, stories)
    invariant every other: TagId {
      if @is_due(broad, seen, other) { seen.has(other) or waiting.has(other) }
    }

    branch = @branches.get(tag) else continue
    if not seen.add(tag) { continue }
    stories.extend(branch.stories)
    waiting.extend(branch.narrower)
  }

  proof @walk_finds_its_own(broad, seen, stories)
  stories
}

pub fn Remainder.total(self, stories: Set<StoryNumber>) -> Counts {
  proved require every number in stories { @subject.has_story(number) }
  claim result.pair() == totals_where(@subject.library, number => stories.has(number))

  proof counts.set_adds_up(@subject.library, stories)
  Counts { stories: stories.size, thanks: stories.keys().sum(story => @thanks[story]) }
}
