// What the archive has posted. No decision changes any of it.
import server/store
import ./arrangements { Version }
import ./tags { TagId }
import ./timelines { Timeline }

// The archive's own name for a story or a reader.
pub type ArchiveId = Text where 1 <= it.size <= 200

// Stories are numbered from 1, in the order that they were posted.
pub type StoryNumber = Int

// A publication, or a reader's thanks. `arrangement` is the one that stood when it happened.
pub data Event { at: Moment, arrangement: Version }

pub data Story {
  id: ArchiveId,
  published: Event,
  first_tags: List<TagId>,
  tags: List<TagId>,  // those of its latest retagging, or else its first tags
  tagged: Moment,     // when it got them
}

pub data StoryIndexes {
  id: store.Index<Text>,
  published: store.Index<Moment>,
  tag: store.Index<TagId>,
  dropped_first_tag: store.Index<TagId>,
}

StoryIndexes is store.Indexes<StoryNumber, Story> {
  fn add_keys(edit self, _number: StoryNumber, story: Story) {
    claim every id: Text { @id.has(id) == ((old self).id.has(id) or id == story.id) }
    claim every tag: TagId {
      @tag.has(tag) == ((old self).tag.has(tag) or story.tags.has(tag))
    }

    @id.add_unique(story.id)
    @published.add(story.published.at)
    for tag in story.tags { @tag.add(tag) }
    for tag in story.first_tags {
      if not story.tags.has(tag) { @dropped_first_tag.add(tag) }
    }
  }
}

data RetaggingIndexes { tag: store.Index<TagId> }

RetaggingIndexes is store.Indexes<(StoryNumber, Moment), List<TagId>> {
  fn add_keys(edit self, _key: (StoryNumber, Moment), tags: List<TagId>) {
    for tag in tags { @tag.add(tag) }
  }
}

data ThanksIndexes { at: store.Index<Moment> }

ThanksIndexes is store.Indexes<(StoryNumber, Text), Event> {
  fn add_keys(edit self, _key: (StoryNumber, Text), event: Event) { @at.add(event.at) }
}

pub type Library {
  pub readonly stories: store.Table<StoryNumber, Story, store.InMemory, StoryIndexes> =
    store.Table(),
  retaggings: store.Table<(StoryNumber, Moment), List<TagId>, store.InMemory, RetaggingIndexes> =
    store.Table(),
  // by story and reader
  thanks: store.Table<(StoryNumber, Text), Event, store.InMemory, ThanksIndexes> = store.Table(),
}

pub Library is store.Tables { may edit }

pub fn Library.new() -> Library { Library {} }

// Each story's `tags` are those of its latest retagging, or else its first. state.stet proves that
// every change keeps this true.
pub spec fn Library.is_valid(self) -> Bool {
  (every number: StoryNumber, at: Moment {
    if @retaggings.row((number, at)) is not none {
      @stories.row(number) is some(story) and story.published.at <= at <= story.tagged
    }
  })
    and every number: StoryNumber {
      if @stories.row(number) is some(story) { @agrees_with_retaggings(number, story) }
    }
}

spec fn Library.agrees_with_retaggings(self, number: StoryNumber, story: Story) -> Bool {
  match @retaggings.row((number, story.tagged)) {
    some(tags) => story.tags == tags
    none => story.tags == story.first_tags and story.tagged == story.published.at
  }
}

pub type Refusal = already_published | unknown_story | in_the_future | before_publication

// The archive's clock may be a little ahead of this machine's.
fn is_in_the_future(at: Moment, now: Moment) -> Bool { at > now + 1m }

pub fn Library.publish(
  edit self,
  id: ArchiveId,
  tags: [TagId],
  at: Moment?,
  now: Moment,
  arrangement: Version,
) {
  if @stories.find(it => it.id, id) is not none { fail Refusal.already_published }
  if at is some(given) and is_in_the_future(given, now) { fail Refusal.in_the_future }
  published = Event { at: at else now, arrangement }
  story = Story { id, published, first_tags: tags, tags, tagged: published.at }
  @stories.insert(@stories.size() + 1, story)
}

// Retaggings may arrive in any order. The latest by its time decides the story's tags, and of two
// with the same time, the one that arrives last.
pub fn Library.retag(edit self, id: ArchiveId, tags: [TagId], at: Moment?, now: Moment) {
  spec earlier = old self
  claim if fails { identical(self, earlier) }
  claim if succeeds {
    any number: StoryNumber, then: Moment {
      @stories.row(number)?.id == id
        and (at else then) == then
        and @retaggings.row((number, then)) == tags
        and @retaggings.differs_only_at(earlier.retaggings, (number, then))
    }
  }

  (number, story) = @stories.find(it => it.id, id) else fail Refusal.unknown_story
  tagged = story.time_of_event(at, if at is none { @after_thanks(number, now) } else { now })
  @retaggings.put((number, tagged), tags)
  if tagged >= story.tagged { @stories.put(number, Story { ..story, tags, tagged }) }
}

// Now, or else just after the story's last thanks. A retagging that went before a thanks would give
// it to tags that never had it.
fn Library.after_thanks(self, number: StoryNumber, now: Moment) -> Moment {
  var latest = now
  for event in @events(:thanks, number) { latest = max(latest, event.at + 1us) }
  latest
}

// Returns false if that reader has already thanked that story, which then changes nothing.
pub fn Library.thank(
  edit self,
  id: ArchiveId,
  reader: ArchiveId,
  at: Moment?,
  now: Moment,
  arrangement: Version,
) -> Bool {
  (number, story) = @stories.find(it => it.id, id) else fail Refusal.unknown_story
  given = story.time_of_event(at, now)
  if @thanks.has((number, reader)) { return false }
  @thanks.insert((number, reader), Event { at: given, arrangement })
  true
}

// An event with no time of its own happens now. It still follows the story's publication and
// retaggings, if one of those has the same millisecond or a later one. An event at the very moment
// of a retagging would come before it.
fn Story.time_of_event(self, at: Moment?, now: Moment) -> Moment {
  given = at else return max(now, @tagged + 1us)
  if is_in_the_future(given, now) { fail Refusal.in_the_future }
  if given < @published.at { fail Refusal.before_publication }
  given
}

pub fn Library.thanks_count(self, number: StoryNumber) -> Int { @thanks.count_under(number) }

pub fn Library.story(self, number: StoryNumber) -> Story {
  @stories.get(number) else panic("no story is ever removed")
}

// What a report counts.
pub type Measure = stories | thanks

// A story's publication, or all of its thanks.
pub fn Library.events(self, measure: Measure, number: StoryNumber) -> List<Event> {
  match measure {
    :stories => [@story(number).published]
    :thanks => @thanks.all().under(number).values()
  }
}

// The publications or thanks from `start` until just before `end`, by story.
pub fn Library.events_between(
  self,
  measure: Measure,
  start: Moment,
  end: Moment,
) -> Map<StoryNumber, List<Event>> {
  var found = Map<StoryNumber, List<Event>>()
  match measure {
    :stories => for row in @stories.all_by(it => it.published).from(start).before(end) {
      found[row.key()] = [row.read(story => story.published)]
    }
    :thanks => for row in @thanks.all_by(it => it.at).from(start).before(end) {
      found.get_or_insert(row.key().0, []).push(row.value())
    }
  }

  found
}

fn Library.tagged_with(self, tag: TagId) -> List<StoryNumber> {
  claim every number: StoryNumber {
    result.has(number) == (@stories.row(number) is some(story) and story.tags.has(tag))
  }

  @stories.all_with_key(it => it.tag, tag).keys()
}

pub fn Library.tagged_with_any(self, tags: [TagId]) -> Set<StoryNumber> {
  claim every number: StoryNumber {
    result.has(number)
      == (@stories.row(number) is some(story) and any tag in tags { story.tags.has(tag) })
  }

  var found = Set<StoryNumber>()
  for tag in tags { found.extend(@tagged_with(tag)) }

  found
}

// Also finds the stories that no longer have any of `tags`.
pub fn Library.ever_tagged_with_any(self, tags: [TagId]) -> Set<StoryNumber> {
  var found = @tagged_with_any(tags)
  for tag in tags {
    for row in @stories.all_with_key(it => it.dropped_first_tag, tag) { found.add(row.key()) }
    for row in @retaggings.all_with_key(it => it.tag, tag) { found.add(row.key().0) }
  }

  found
}

pub fn Library.tag_history(self, number: StoryNumber) -> Timeline<List<TagId>> {
  changes = @retaggings.all().under(number).map(row => (row.key().1, row.value()))
  Timeline { first: @story(number).first_tags, changes }
}

// Whether every story in `earlier` is still here, as it was published, with its retaggings and
// its thanks.
pub fn Library.keeps_all_of(self, earlier: Library) -> Bool {
  keeps_stories = @stories.all_changes(earlier.stories, (_, old_story, new_story) => {
    was = old_story else return true
    new_story is some(story) and story == Story { ..was, tags: story.tags, tagged: story.tagged }
  })

  // A retagging with the same time replaces one, but no change may rewrite a story's past
  // wholesale.
  keeps_retaggings = @retaggings.all_changes(earlier.retaggings, (key, old_tags, new_tags) => {
    if old_tags is none { return true }
    new_tags is not none
      and @retaggings.all_changes(earlier.retaggings, (other, _, _) => other == key)
  })

  keeps_stories and keeps_retaggings and @thanks.all_old_rows(earlier.thanks, _ => false)
}
