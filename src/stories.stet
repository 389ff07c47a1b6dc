// What the archive has posted. No decision changes any of it.
part stories/dating, stories/events, stories/tagging, proofs/stories

import server/store
import ./arrangements { Version }
import ./removals { Removals }
import ./spam { Spam }
import ./sums
import ./tags { TagId }
import ./timelines { Timeline }

// The archive's own name for a story or a reader.
pub type ArchiveId = Text where 1 <= it.size <= 200

// Stories are numbered from 1, in the order that they were posted.
pub type StoryNumber = Int

// A publication, or a reader's thanks. `arrangement` is the one that stood when it happened.
pub data Event {
  at: Moment,
  arrangement: Version,
  // This is 0 except for a thanks that's dated ahead. It isn't an optional moment, since that would
  // make an event 32 bytes and not 24, and the trending list holds each one in its two periods.
  judged_early_by: Duration = 0s,
}

// The event belongs to the tags that its story had just before this moment.
pub fn Event.judged_at(self) -> Moment { @at - @judged_early_by }

pub data Story {
  id: ArchiveId,
  published: Event,
  first_tags: List<TagId>,
  tags: List<TagId>,  // those of its latest retagging, or else its first tags
  tagged: Moment,     // when it got them
}

pub data StoryIndexes {
  id: store.Index<Text>,
  published: store.Index<Moment>,
  tag: store.Index<TagId>,
  dropped_first_tag: store.Index<TagId>,
}

StoryIndexes is store.Indexes<StoryNumber, Story> {
  fn add_keys(edit self, _number: StoryNumber, story: Story) {
    claim every at: Moment {
      @published.has(at) == ((old self).published.has(at) or at == story.published.at)
    }

    claim every id: Text { @id.has(id) == ((old self).id.has(id) or id == story.id) }
    claim every tag: TagId {
      @tag.has(tag) == ((old self).tag.has(tag) or story.tags.has(tag))
    }

    claim every tag: TagId {
      @dropped_first_tag.has(tag)
        == ((old self).dropped_first_tag.has(tag)
          or (story.first_tags.has(tag) and not story.tags.has(tag)))
    }

    @id.add_unique(story.id)
    @published.add(story.published.at)
    for tag in story.tags { @tag.add(tag) }
    for tag in story.first_tags {
      if not story.tags.has(tag) { @dropped_first_tag.add(tag) }
    }
  }
}

data RetaggingIndexes { tag: store.Index<TagId> }

RetaggingIndexes is store.Indexes<(StoryNumber, Moment), List<TagId>> {
  fn add_keys(edit self, _key: (StoryNumber, Moment), tags: List<TagId>) {
    claim every tag: TagId { @tag.has(tag) == ((old self).tag.has(tag) or tags.has(tag)) }

    for tag in tags { @tag.add(tag) }
  }
}

// A story, and the reader who thanked it.
type ThanksKey = (StoryNumber, Text)

data ThanksIndexes { at: store.Index<Moment> }

ThanksIndexes is store.Indexes<(StoryNumber, Text), Event> {
  fn add_keys(edit self, _key: (StoryNumber, Text), event: Event) { @at.add(event.at) }
}

pub type Library {
  pub readonly stories: store.Table<StoryNumber, Story, store.InMemory, StoryIndexes> =
    store.Table(),
  retaggings: store.Table<(StoryNumber, Moment), List<TagId>, store.InMemory, RetaggingIndexes> =
    store.Table(),
  // by story and reader
  thanks: store.Table<(StoryNumber, Text), Event, store.InMemory, ThanksIndexes> = store.Table(),
  pub readonly removals: Removals = Removals.new(),
  pub readonly spam: Spam = Spam.new(),
}

pub Library is store.Tables { may edit }

pub fn Library.new() -> Library { Library {} }

// Each story's `tags` are those of its latest retagging, or else its first. state.stet proves that
// every change keeps this true.
pub spec fn Library.is_valid(self) -> Bool {
  (every number: StoryNumber, at: Moment {
    if @retaggings.row((number, at)) is not none {
      @stories.row(number) is some(story) and story.published.at <= at <= story.tagged
    }
  })
    and every number: StoryNumber {
      if @stories.row(number) is some(story) { @agrees_with_retaggings(number, story) }
    }
}

spec fn Library.agrees_with_retaggings(self, number: StoryNumber, story: Story) -> Bool {
  match @retaggings.row((number, story.tagged)) {
    some(tags) => story.tags == tags
    none => story.tags == story.first_tags and story.tagged == story.published.at
  }
}

pub type Refusal = already_published | unknown_story | in_the_future | before_publication

pub fn Library.publish(
  edit self,
  id: ArchiveId,
  tags: [TagId],
  at: Moment?,
  now: Moment,
  arrangement: Version,
) {
  claim if succeeds {
    @stories.row(@stories.size()) is some(story)
      and story.id == id
      and story.first_tags == tags
      and story.published == (Event { at: at else now, arrangement })
  }

  if @stories.find(it => it.id, id) is not none { fail Refusal.already_published }
  published = Event { at: time_of_publication(at, now), arrangement }
  story = Story { id, published, first_tags: tags, tags, tagged: published.at }
  @stories.insert(@stories.size() + 1, story)
}

// Retaggings may arrive in any order. The latest by its time decides the story's tags, and of two
// with the same time, the one that arrives last.
pub fn Library.retag(edit self, id: ArchiveId, tags: [TagId], at: Moment?, now: Moment) {
  spec earlier = old self
  claim if fails { identical(self, earlier) }
  claim if succeeds {
    any number: StoryNumber, then: Moment {
      @stories.row(number)?.id == id
        and (at else then) == then
        and @retaggings.row((number, then)) == tags
        and @retaggings.differs_only_at(earlier.retaggings, (number, then))
        // An undated retagging leaves each earlier thanks with the tags that had it.
        and if at is none { earlier.judges_no_thanks_after(number, then) }
    }
  }

  // It changes no thanks's tags, unless it's dated before that was posted, or replaces another.
  claim every number: StoryNumber, reader: Text, posted: Moment {
    if @thanks.row((number, reader)) is some(event)
        and earlier.is_settled(number, event.judged_at(), posted) {
      @is_settled(number, event.judged_at(), posted)
        and if earlier.comes_after(number, at, posted) {
          @tags_before(number, event.judged_at()) == earlier.tags_before(number, event.judged_at())
        }
    }
  }

  (number, story) = @stories.find(it => it.id, id) else fail Refusal.unknown_story
  tagged = @time_of_retagging(number, story, at, now)
  @retaggings.put((number, tagged), tags)
  if tagged >= story.tagged { @stories.put(number, Story { ..story, tags, tagged }) }
  prove every other: StoryNumber, moment: Moment {
    if other != number or tagged >= moment or earlier.is_outdone(number, tagged, moment) {
      @tags_before(other, moment) == earlier.tags_before(other, moment)
    }
  } by {
    @same_last_same_tags(earlier, number, tagged, other, moment)
  }
}

// Whether a retagging has no date, or else has a new one that isn't before `posted`.
spec fn Library.comes_after(self, number: StoryNumber, at: Moment?, posted: Moment) -> Bool {
  given = at else return true
  given >= posted and @retaggings.row((number, given)) is none
}

// Whether a thanks has its date, or else follows all of the story's retaggings. Nothing can follow
// the last moment that there is, 18,000 years from now.
spec fn Library.is_posted_as(
  self,
  number: StoryNumber,
  event: Event,
  at: Moment?,
  arrangement: Version,
) -> Bool {
  event.arrangement == arrangement and match at {
    some(given) => event.at == given
    none => every then: Moment {
      if @is_valid() and @retaggings.row((number, then)) is not none and then < then + 1us {
        then < event.at
      }
    }
  }
}

// Returns false if that reader has already thanked that story, which then changes nothing.
pub fn Library.thank(
  edit self,
  id: ArchiveId,
  reader: ArchiveId,
  at: Moment?,
  now: Moment,
  arrangement: Version,
) -> Bool {
  spec earlier = old self
  claim if fails or not result { identical(self, earlier) }
  claim if succeeds {
    any number: StoryNumber {
      @stories.row(number)?.id == id
        and result == (earlier.thanks.row((number, reader)) is none)
        and @thanks.differs_only_at(earlier.thanks, (number, reader))
        and if result {
          @thanks.row((number, reader)) is some(event)
            and @is_posted_as(number, event, at, arrangement)
            // The retaggings that were already posted go by their dates, and no later one has to.
            and @tags_before(number, event.judged_at()) == @tags_before(number, event.at)
            and @is_settled(number, event.judged_at(), now)
        }
    }
  }

  (number, story) = @stories.find(it => it.id, id) else fail Refusal.unknown_story
  thanked = story.time_of_thanks(at, now)
  if @thanks.has((number, reader)) { return false }
  judged_early_by = thanked - @time_to_judge(number, thanked, now)
  @thanks.insert((number, reader), Event { at: thanked, arrangement, judged_early_by })
  true
}

// Takes a story down, or puts it back. These may arrive in any order, as retaggings may.
pub fn Library.set_removed(edit self, id: ArchiveId, is_removed: Bool, at: Moment?, now: Moment) {
  spec earlier = old self
  claim if fails { identical(self, earlier) }
  claim identical(self, Library { ..earlier, removals: @removals })
  claim if succeeds {
    any number: StoryNumber, then: Moment {
      @stories.row(number)?.id == id
        and (at else then) == then
        and @removals.records(earlier.removals, number, then, is_removed)
        // An undated one always takes effect.
        and if at is none { @removals.stands(number) == is_removed }
    }
  }

  // A removal brings no story back, and a restoration takes none down.
  claim every number: StoryNumber {
    @removals.stands(number) == earlier.removals.stands(number)
      or @removals.stands(number) == is_removed
  }

  (number, story) = @stories.find(it => it.id, id) else fail Refusal.unknown_story
  @removals.record(number, @time_of_removal(number, story, at, now), is_removed)
}

pub fn Library.mark_story(edit self, id: ArchiveId, is_spam: Bool) {
  spec earlier = old self
  claim if fails { identical(self, earlier) }
  claim identical(self, Library { ..earlier, spam: @spam })
  claim if succeeds {
    any number: StoryNumber {
      @stories.row(number)?.id == id and @spam.sets_story(earlier.spam, number, is_spam)
    }
  }

  (number, _) = @stories.find(it => it.id, id) else fail Refusal.unknown_story
  @spam.set_story(number, is_spam)
}

pub fn Library.mark_reader(edit self, reader: ArchiveId, is_spam: Bool) {
  claim identical(self, Library { ..old self, spam: @spam })
  claim @spam.sets_reader(old @spam, reader, is_spam)

  @spam.set_reader(reader, is_spam)
}

pub fn Library.story(self, number: StoryNumber) -> Story {
  @stories.get(number) else panic("no story is ever removed")
}

// Whether the same publications, retaggings and thanks were posted to both.
pub spec fn Library.has_posts_of(self, other: Library) -> Bool {
  identical(self, Library { ..other, removals: @removals, spam: @spam })
}

// Whether every story in `earlier` is still here, as it was published, with its retaggings, its
// thanks, and its removals and restorations.
pub fn Library.keeps_all_of(self, earlier: Library) -> Bool {
  keeps_stories = @stories.all_changes(earlier.stories, (_, old_story, new_story) => {
    was = old_story else return true
    new_story is some(story) and story == Story { ..was, tags: story.tags, tagged: story.tagged }
  })

  // A retagging with the same time replaces one, but no change may rewrite a story's past
  // wholesale.
  keeps_retaggings = @retaggings.all_changes(earlier.retaggings, (key, old_tags, new_tags) => {
    if old_tags is none { return true }
    new_tags is not none
      and @retaggings.all_changes(earlier.retaggings, (other, _, _) => other == key)
  })

  keeps_stories
    and keeps_retaggings
    and @thanks.all_old_rows(earlier.thanks, _ => false)
    and @removals.keeps_all_of(earlier.removals)
}
