// Why a walk through a remainder finds just the stories that a broad tag has and the base lacks.
part of remainder

spec fn Subject.is_under(self, tag: TagId, broad: TagId) -> Bool {
  @arrangements.is_under(@version, tag, broad)
}

spec fn Subject.has_tag(self, tag: TagId) -> Bool {
  not @is_under(tag, @base) and any broad in @broad_tags { @is_under(tag, broad) }
}

pub spec fn Subject.has_story(self, number: StoryNumber) -> Bool {
  not @library.is_hidden(number)
    and not is_counted(@library, @arrangements, @version, @base, number)
    and any tag in @library.present_tags(number) { @has_tag(tag) }
}

spec fn Subject.is_branch(self, tag: TagId, branch: Branch) -> Bool {
  (every lower: TagId {
    branch.narrower.has(lower) == @arrangements.is_directly_under(@version, lower, tag)
  })
    and every number: StoryNumber {
      branch.stories.has(number) == (@has_story(number) and @library.present_tags(number).has(tag))
    }
}

spec fn Subject.has_branches(self, branches: Map<TagId, Branch>) -> Bool {
  (every tag: TagId { branches.has(tag) == @has_tag(tag) })
    and every tag, branch in branches { @is_branch(tag, branch) }
}

spec fn Subject.has_thanks(self, thanks: Map<StoryNumber, Int>) -> Bool {
  (every number: StoryNumber { thanks.has(number) == @has_story(number) })
    and every number, count in thanks { count == @library.thanks_total(number) }
}

// Whether `seen` has only tags under `broad`, and `stories` has just their stories.
spec fn Remainder.has_walked(
  self,
  broad: TagId,
  seen: Set<TagId>,
  stories: Set<StoryNumber>,
) -> Bool {
  (every tag in seen { @subject.is_under(tag, broad) }) and every number: StoryNumber {
    stories.has(number)
      == (@subject.has_story(number)
        and any tag in @subject.library.present_tags(number) { seen.has(tag) })
  }
}

// Whether the tag has a branch, and is `broad` or is directly under one that's been seen.
spec fn Remainder.is_due(self, broad: TagId, seen: Set<TagId>, tag: TagId) -> Bool {
  @subject.has_tag(tag)
    and (tag == broad or any upper in seen {
      @subject.arrangements.is_directly_under(@subject.version, tag, upper)
    })
}

proof fn Remainder.walk_finds_its_own(
  self,
  broad: TagId,
  seen: Set<TagId>,
  stories: Set<StoryNumber>,
) {
  require @subject.broad_tags.has(broad), @has_walked(broad, seen, stories)
  require every tag: TagId {
    if @is_due(broad, seen, tag) { seen.has(tag) }
  }

  claim every number: StoryNumber { stories.has(number) == @subject.is_own(broad, number) }

  @subject.arrangements.under_is_transitive(@subject.version, broad)
  @subject.arrangements.closed_walk_is_complete(@subject.version, seen, @subject.base, broad)
}
