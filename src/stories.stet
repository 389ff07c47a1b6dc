// What the archive has posted. No decision changes any of it.
//
// This file has the tables, and the rules that every change to them keeps. The rest is in stories/:
// - posting.stet saves each kind of post, and dating.stet says when it happens.
// - events.stet reads the publications and thanks for a report, and tagging.stet the stories' tags.
part stories/posting, stories/dating, stories/events, stories/tagging
part proofs/stories, proofs/retaggings

import server/store
import ./arrangements { Version }
import ./history_tables { replaces_at_most_one_row }
import ./removals { Removals }
import ./spam { Spam }
import ./proofs/sums
import ./tags { TagId }
import ./timelines { Timeline }

// The archive's own name for a story or a reader.
pub type ArchiveId = Text where 1 <= it.size <= 200

// Stories are numbered from 1, in the order that they were posted.
pub type StoryNumber = Int

// A publication, or a reader's thanks. `arrangement` is the one that stood when it happened.
pub data Event {
  at: Moment,
  arrangement: Version,
  // This is 0 except for a thanks that's dated ahead. It isn't an optional moment, since that would
  // make an event 32 bytes and not 24, and the trending list holds each one in its two periods.
  judged_early_by: Duration = 0s,
}

// The event belongs to the tags that its story had just before this moment.
pub fn Event.judged_at(self) -> Moment { @at - @judged_early_by }

pub data Story {
  id: ArchiveId,
  published: Event,
  first_tags: List<TagId>,
  tags: List<TagId>,  // those of its latest retagging, or else its first tags
  tagged: Moment,     // when it got them
}

pub data StoryIndexes {
  id: store.Index<Text>,
  published: store.Index<Moment>,
  tag: store.Index<TagId>,
  dropped_first_tag: store.Index<TagId>,
}

StoryIndexes is store.Indexes<StoryNumber, Story> {
  fn add_keys(edit self, _number: StoryNumber, story: Story) {
    claim every at: Moment {
      @published.has(at) == ((old self).published.has(at) or at == story.published.at)
    }

    claim every id: Text { @id.has(id) == ((old self).id.has(id) or id == story.id) }
    claim every tag: TagId {
      @tag.has(tag) == ((old self).tag.has(tag) or story.tags.has(tag))
    }

    claim every tag: TagId {
      @dropped_first_tag.has(tag)
        == ((old self).dropped_first_tag.has(tag)
          or (story.first_tags.has(tag) and not story.tags.has(tag)))
    }

    @id.add_unique(story.id)
    @published.add(story.published.at)
    for tag in story.tags { @tag.add(tag) }
    for tag in story.first_tags {
      if not story.tags.has(tag) { @dropped_first_tag.add(tag) }
    }
  }
}

data RetaggingIndexes { tag: store.Index<TagId> }

RetaggingIndexes is store.Indexes<(StoryNumber, Moment), List<TagId>> {
  fn add_keys(edit self, _key: (StoryNumber, Moment), tags: List<TagId>) {
    claim every tag: TagId { @tag.has(tag) == ((old self).tag.has(tag) or tags.has(tag)) }

    for tag in tags { @tag.add(tag) }
  }
}

// A story, and the reader who thanked it.
type ThanksKey = (StoryNumber, Text)

data ThanksIndexes { at: store.Index<Moment> }

ThanksIndexes is store.Indexes<(StoryNumber, Text), Event> {
  fn add_keys(edit self, _key: (StoryNumber, Text), event: Event) { @at.add(event.at) }
}

pub type Library {
  pub readonly stories: store.Table<StoryNumber, Story, store.InMemory, StoryIndexes> =
    store.Table(),
  retaggings: store.Table<(StoryNumber, Moment), List<TagId>, store.InMemory, RetaggingIndexes> =
    store.Table(),
  // by story and reader
  thanks: store.Table<(StoryNumber, Text), Event, store.InMemory, ThanksIndexes> = store.Table(),
  pub readonly removals: Removals = Removals.new(),
  pub readonly spam: Spam = Spam.new(),
}

pub Library is store.Tables { may edit }

pub fn Library.new() -> Library { Library {} }

// Each story's `tags` are those of its latest retagging, or else its first. state.stet proves that
// every change keeps this true.
pub spec fn Library.is_valid(self) -> Bool {
  (every number: StoryNumber, at: Moment {
    if @retaggings.row((number, at)) is not none {
      @stories.row(number) is some(story) and story.published.at <= at <= story.tagged
    }
  })
    and every number: StoryNumber {
      if @stories.row(number) is some(story) { @agrees_with_retaggings(number, story) }
    }
}

spec fn Library.agrees_with_retaggings(self, number: StoryNumber, story: Story) -> Bool {
  match @retaggings.row((number, story.tagged)) {
    some(tags) => story.tags == tags
    none => story.tags == story.first_tags and story.tagged == story.published.at
  }
}

pub fn Library.story(self, number: StoryNumber) -> Story {
  @stories.get(number) else panic("no story is ever removed")
}

// Whether the same publications, retaggings and thanks were posted to both.
pub spec fn Library.has_posts_of(self, other: Library) -> Bool {
  identical(self, Library { ..other, removals: @removals, spam: @spam })
}

// Whether every story in `earlier` is still here, as it was published, with its retaggings, its
// thanks, and its removals and restorations.
pub fn Library.keeps_all_of(self, earlier: Library) -> Bool {
  keeps_stories = @stories.all_changes(earlier.stories, (_, old_story, new_story) => {
    was = old_story else return true
    new_story is some(story) and story == Story { ..was, tags: story.tags, tagged: story.tagged }
  })

  keeps_stories
    and replaces_at_most_one_row(@retaggings, earlier.retaggings)
    and @thanks.all_old_rows(earlier.thanks, _ => false)
    and @removals.keeps_all_of(earlier.removals)
}
