// The names of the tags. A tag exists from the first time that a story or a decision names it.
import unicode
import server/store

pub type TagName = Text
  where it.char_count() <= 200 and not unicode.trim(it).is_empty(), "must have 1 to 200 characters"

// Whether it has nothing but spaces, control characters and format characters. This isn't a rule of
// TagName, since some such tags were saved before they were refused.
fn has_nothing_to_see(name: Str) -> Bool {
  name.chars.all(char => char.is_space() or unicode.category(char) is :control | :format)
}

// Tags are numbered from 1, in the order that they were first named.
pub type TagId = Int

data NameIndexes { key: store.Index<Text> }

NameIndexes is store.Indexes<TagId, Text> {
  fn add_keys(edit self, _id: TagId, name: Text) { @key.add_unique(unicode.name_key(name)) }
}

pub type Tags { names: store.Table<TagId, Text, store.InMemory, NameIndexes> = store.Table() }
pub Tags is store.Tables { may edit }

pub fn Tags.new() -> Tags { Tags {} }

// Case and surrounding space don't matter.
pub fn Tags.find(self, name: Str) -> TagId? {
  (id, _) = try @names.find(it => it.key, unicode.name_key(name))
  id
}

// The name isn't a tag's yet, and can't become one.
pub data NothingToSee {}

// As `find`, for a request that may not name a new tag with nothing to see.
pub fn Tags.find_or_refuse(self, name: TagName) -> TagId? {
  if @find(name) is some(known) { return known }
  if has_nothing_to_see(unicode.trim(name)) { fail NothingToSee {} }
  none
}

pub fn Tags.find_or_add(edit self, name: TagName) -> TagId {
  if @find_or_refuse(name) is some(known) { return known }
  id = @names.size() + 1
  @names.insert(id, unicode.trim(name))
  id
}

// The spelling that was used first.
pub fn Tags.name(self, id: TagId) -> Text { @names.get(id) else panic("no tag is ever removed") }

// What a list orders its tags by. It's the same for every spelling of a tag.
pub fn Tags.sort_key(self, id: TagId) -> Text { unicode.name_key(@name(id)) }

pub fn Tags.keeps_all_of(self, earlier: Tags) -> Bool {
  @names.all_old_rows(earlier.names, _ => false)
}

pub fn Tags.adds_only_visible_to(self, earlier: Tags) -> Bool {
  @names.all_changes(earlier.names, (_, _, new_name) => {
    name = new_name else return true
    not has_nothing_to_see(name)
  })
}

test "spellings that differ in case, outer space or how an accent was typed are one tag" {
  var tags = Tags.new()
  ids = [" Café AU", "café au ", "Cafe\u{301} AU", "Cafe AU"].map(name => tags.find_or_add(name))
  expect ids == [1, 1, 1, 2] and [1, 2].map(id => tags.name(id)) == ["Café AU", "Cafe AU"]
  expect tags.find("CAFÉ AU") == ids[0] and tags.find("Café") is none
}
