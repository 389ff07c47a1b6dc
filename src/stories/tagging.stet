// Which tags a story has or had, and which stories have or had a tag.
part of stories

// The tags of the story's latest retagging before `moment`, or else its first ones.
pub spec fn Library.tags_before(self, number: StoryNumber, moment: Moment) -> List<TagId> {
  earlier = @retaggings.entries().filter(row => row.0.0 == number and row.0.1 < moment)
  earlier.last()?.1 else @stories.row(number)?.first_tags else []
}

// The tags of the story's latest retagging, or else its first ones.
pub spec fn Library.latest_tags(self, number: StoryNumber) -> List<TagId> {
  own = @retaggings.entries().filter(row => row.0.0 == number)
  own.last()?.1 else @stories.row(number)?.first_tags else []
}

// The tags that the story's row has. In a valid library, those are its latest.
pub spec fn Library.present_tags(self, number: StoryNumber) -> List<TagId> {
  @stories.row(number)?.tags else []
}

// So counts and the trending list agree on what a story's tags are.
pub proof fn Library.present_tags_are_latest(self, number: StoryNumber) {
  claim if @is_valid() { @present_tags(number) == @latest_tags(number) }
}

pub fn Library.tag_history(self, number: StoryNumber) -> Timeline<List<TagId>> {
  claim @stories.row(number) is not none
  claim every moment: Moment { result.before(moment) == @tags_before(number, moment) }
  claim result.latest() == @latest_tags(number)

  changes = @retaggings.all().under(number).to_list().map(((key, tags)) => (key.1, tags))
  prove every j in 0..changes.size {
    every i in 0..j { changes[i].0 < changes[j].0 }
  }

  prove every change in changes { @retaggings.row((number, change.0)) == change.1 }
  prove every at: Moment {
    if @retaggings.row((number, at)) is some(tags) { changes.has((at, tags)) }
  }

  Timeline { first: @story(number).first_tags, changes }
}

pub fn Library.tagged_with(self, tag: TagId) -> List<StoryNumber> {
  claim every number: StoryNumber {
    result.has(number) == (@stories.row(number) is some(story) and story.tags.has(tag))
  }

  @stories.all_with_key(it => it.tag, tag).keys()
}

pub fn Library.tagged_with_any(self, tags: [TagId]) -> Set<StoryNumber> {
  claim every number: StoryNumber {
    result.has(number)
      == (@stories.row(number) is some(story) and any tag in tags { story.tags.has(tag) })
  }

  var found = Set<StoryNumber>()
  for tag in tags { found.extend(@tagged_with(tag)) }

  found
}

fn Library.formerly_tagged_with(self, tag: TagId) -> List<StoryNumber> {
  claim every number: StoryNumber, moment: Moment {
    if @tags_before(number, moment).has(tag) {
      result.has(number) or @present_tags(number).has(tag)
    }
  }

  dropped = @stories.all_with_key(it => it.dropped_first_tag, tag).keys()
  retagged = @retaggings.all_with_key(it => it.tag, tag).keys()
  prove every number: StoryNumber, at: Moment {
    if @retaggings.row((number, at)) is some(tags) and tags.has(tag) { retagged.has((number, at)) }
  }

  dropped + retagged.map(key => key.0)
}

// Also finds the stories that no longer have any of `tags`.
pub fn Library.ever_tagged_with_any(self, tags: [TagId]) -> Set<StoryNumber> {
  claim every number: StoryNumber, moment: Moment {
    if any tag in tags { @tags_before(number, moment).has(tag) } { result.has(number) }
  }

  var found = @tagged_with_any(tags)
  for done, tag in tags {
    invariant every number: StoryNumber {
      if any own in tags { @present_tags(number).has(own) } { found.has(number) }
    }

    invariant every number: StoryNumber, moment: Moment {
      if any i in 0..done { @tags_before(number, moment).has(tags[i]) } { found.has(number) }
    }

    found.extend(@formerly_tagged_with(tag))
  }

  found
}
