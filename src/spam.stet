// The stories and readers that are marked as spam. A mark is a row of its own, and reports skip
// what it names. So making or clearing one is quick, and rewrites nothing that was posted.
import server/store
import ./stories { StoryNumber }

pub type Spam {
  stories: store.Table<StoryNumber, ()> = store.Table(),
  readers: store.Table<Text, ()> = store.Table(),
}

pub Spam is store.Tables { may edit }

pub fn Spam.new() -> Spam { Spam {} }

pub spec fn Spam.marks_story(self, number: StoryNumber) -> Bool { @stories.row(number) is not none }

pub spec fn Spam.marks_reader(self, reader: Text) -> Bool { @readers.row(reader) is not none }

// Whether this is `earlier` with that story's mark made or cleared, and no other.
pub spec fn Spam.sets_story(self, earlier: Spam, number: StoryNumber, is_spam: Bool) -> Bool {
  @marks_story(number) == is_spam
    and @stories.differs_only_at(earlier.stories, number)
    and identical(@readers, earlier.readers)
}

pub spec fn Spam.sets_reader(self, earlier: Spam, reader: Text, is_spam: Bool) -> Bool {
  @marks_reader(reader) == is_spam
    and @readers.differs_only_at(earlier.readers, reader)
    and identical(@stories, earlier.stories)
}

pub fn Spam.set_story(edit self, number: StoryNumber, is_spam: Bool) {
  claim @sets_story(old self, number, is_spam)

  if is_spam { @stories.put(number, ()) } else { @stories.remove(number) }
}

pub fn Spam.set_reader(edit self, reader: Text, is_spam: Bool) {
  claim @sets_reader(old self, reader, is_spam)

  if is_spam { @readers.put(reader, ()) } else { @readers.remove(reader) }
}

pub fn Spam.has_story(self, number: StoryNumber) -> Bool {
  claim result == @marks_story(number)

  @stories.size() > 0 and @stories.has(number)
}

pub fn Spam.has_reader(self, reader: Text) -> Bool {
  claim result == @marks_reader(reader)

  @readers.size() > 0 and @readers.has(reader)
}

pub fn Spam.reader_count(self) -> Int {
  claim every reader: Text {
    if @marks_reader(reader) { result > 0 }
  }

  @readers.size()
}

pub fn Spam.marked_readers(self) -> List<Text> {
  claim result.all_distinct(reader => reader)
  claim every reader: Text { result.has(reader) == @marks_reader(reader) }

  @readers.all().keys()
}
