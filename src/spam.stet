// The stories and readers that are marked as spam. A mark is a row of its own, and reports skip
// what it names. So making or clearing one is quick, and rewrites nothing that was posted.
import server/store
import ./stories { StoryNumber }

pub type Spam {
  stories: store.Table<StoryNumber, ()> = store.Table(),
  readers: store.Table<Text, ()> = store.Table(),
}

pub Spam is store.Tables { may edit }

pub fn Spam.new() -> Spam { Spam {} }

pub spec fn Spam.marks_story(self, number: StoryNumber) -> Bool { @stories.row(number) is not none }

pub spec fn Spam.marks_reader(self, reader: Text) -> Bool { @readers.row(reader) is not none }

pub fn Spam.set_story(edit self, number: StoryNumber, is_spam: Bool) {
  claim identical(@readers, old @readers)
  claim every other: StoryNumber {
    @marks_story(other) == if other == number { is_spam } else { (old self).marks_story(other) }
  }

  if is_spam { @stories.put(number, ()) } else { @stories.remove(number) }
}

pub fn Spam.set_reader(edit self, reader: Text, is_spam: Bool) {
  claim identical(@stories, old @stories)
  claim every other: Text {
    @marks_reader(other) == if other == reader { is_spam } else { (old self).marks_reader(other) }
  }

  if is_spam { @readers.put(reader, ()) } else { @readers.remove(reader) }
}

pub fn Spam.has_story(self, number: StoryNumber) -> Bool {
  claim result == @marks_story(number)

  @stories.size() > 0 and @stories.has(number)
}

pub fn Spam.has_reader(self, reader: Text) -> Bool {
  claim result == @marks_reader(reader)

  @readers.size() > 0 and @readers.has(reader)
}

pub fn Spam.reader_count(self) -> Int {
  claim every reader: Text {
    if @marks_reader(reader) { result > 0 }
  }

  @readers.size()
}

pub fn Spam.marked_readers(self) -> List<Text> {
  claim result.all_distinct(reader => reader)
  claim every reader: Text { result.has(reader) == @marks_reader(reader) }

  @readers.all().keys()
}
