// What the archive has posted. Nothing here depends on how the tags are arranged.
import server/store
import ./tags { TagId }

// The archive's own name for a story or a reader.
pub type ArchiveId = Text where 1 <= it.size <= 200

// Stories are numbered from 1, in the order that they were posted.
pub type StoryNumber = Int

pub data Story {
  id: ArchiveId,
  published: Moment,
  first_tags: List<TagId>,
  tags: List<TagId>,  // those of its latest retagging, or else its first tags
  tagged: Moment,     // when it got them
}

pub data StoryIndexes { id: store.Index<Text>, tag: store.Index<TagId> }

StoryIndexes is store.Indexes<StoryNumber, Story> {
  fn add_keys(edit self, _number: StoryNumber, story: Story) {
    @id.add_unique(story.id)
    for tag in story.tags { @tag.add(tag) }
  }
}

pub type Library {
  pub readonly stories: store.Table<StoryNumber, Story, store.InMemory, StoryIndexes> =
    store.Table(),
  retaggings: store.Table<(StoryNumber, Moment), List<TagId>> = store.Table(),
  thanks: store.Table<(StoryNumber, Text), Moment> = store.Table(),  // by story and reader
}

pub Library is store.Tables { may edit }

pub fn Library.new() -> Library { Library {} }

pub type Refusal = already_published | unknown_story | in_the_future | before_publication

pub fn Library.publish(edit self, id: ArchiveId, tags: [TagId], at: Moment?, now: Moment) {
  if @stories.find(it => it.id, id) is not none { fail Refusal.already_published }
  if at is some(given) and given > now { fail Refusal.in_the_future }
  published = at else now
  story = Story { id, published, first_tags: tags, tags, tagged: published }
  @stories.insert(@stories.size() + 1, story)
}

// Retaggings may arrive in any order. The latest by its time decides the story's tags, and of two
// with the same time, the one that arrives last.
pub fn Library.retag(edit self, id: ArchiveId, tags: [TagId], at: Moment?, now: Moment) {
  (number, story) = @stories.find(it => it.id, id) else fail Refusal.unknown_story
  tagged = story.time_of_event(at, now)
  @retaggings.put((number, tagged), tags)
  if tagged >= story.tagged { @stories.put(number, Story { ..story, tags, tagged }) }
}

// Returns false if that reader has already thanked that story, which then changes nothing.
pub fn Library.thank(
  edit self,
  id: ArchiveId,
  reader: ArchiveId,
  at: Moment?,
  now: Moment,
) -> Bool {
  (number, story) = @stories.find(it => it.id, id) else fail Refusal.unknown_story
  given = story.time_of_event(at, now)
  if @thanks.has((number, reader)) { return false }
  @thanks.insert((number, reader), given)
  true
}

// An event with no time of its own happens now. If the clock was set back, it still follows the
// story's publication and retaggings.
fn Story.time_of_event(self, at: Moment?, now: Moment) -> Moment {
  given = at else return max(now, @tagged)
  if given > now { fail Refusal.in_the_future }
  if given < @published { fail Refusal.before_publication }
  given
}

pub fn Library.thanks_count(self, number: StoryNumber) -> Int { @thanks.count_under(number) }

pub fn Library.story(self, number: StoryNumber) -> Story {
  @stories.get(number) else panic("no story is ever removed")
}

// What a report counts.
pub type Measure = stories | thanks

// When a story was published, or when each of its thanks was given.
pub fn Library.events(self, measure: Measure, number: StoryNumber) -> List<Moment> {
  match measure {
    :stories => [@story(number).published]
    :thanks => @thanks.all().under(number).values()
  }
}

pub fn Library.tagged_with_any(self, tags: [TagId]) -> Set<StoryNumber> {
  var found = Set<StoryNumber>()
  for tag in tags {
    for row in @stories.all_with_key(it => it.tag, tag) { found.add(row.key()) }
  }

  found
}

// Whether every story in `earlier` is still here, as it was published, with its thanks.
pub fn Library.keeps_all_of(self, earlier: Library) -> Bool {
  keeps_stories = @stories.all_changes(earlier.stories, (_, old_story, new_story) => {
    was = old_story else return true
    new_story is some(story) and story == Story { ..was, tags: story.tags, tagged: story.tagged }
  })

  keeps_stories and @thanks.all_old_rows(earlier.thanks, _ => false)
}
