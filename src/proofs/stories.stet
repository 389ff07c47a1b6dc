// Why a walk over the thanks gives each of a story's once, why the same marks leave the same
// events, and when a report may skip stories.
part of stories

// A proof's own lists have no limits, so it has to say that one holds what a table could.
spec fn are_storable(rows: [(ThanksKey, Event)]) -> Bool {
  every (key, _) in rows {
    Int.min_value() <= key.0 <= Int.max_value() and key.1.size <= Size.max_items()
  }
}

spec fn Library.is_spam(self, key: ThanksKey) -> Bool {
  @spam.marks_story(key.0) or @spam.marks_reader(key.1)
}

proof fn Library.has_each_thanks_once(
  self,
  seen: [(ThanksKey, Event)],
  number: StoryNumber,
  is_wanted: fn(Event) -> Bool,
) {
  require seen.all_distinct(row => row.0)
  require every reader: Text, event: Event {
    seen.has(((number, reader), event))
      == (@thanks.row((number, reader)) == event
        and not @spam.marks_reader(reader)
        and is_wanted(event))
  }

  claim is_permutation(thanks_in(seen, number), @real_thanks(number).filter(is_wanted))

  own = seen.filter(row => row.0.0 == number)
  real = @thanks.entries().filter(row => not @spam.marks_reader(row.0.1))
  stored = real.filter(row => row.0.0 == number and is_wanted(row.1))
  prove @thanks.entries().all_distinct(row => row)
  prove seen.all_distinct(row => row)
  prove own.all_distinct(row => row)
  prove stored.all_distinct(row => row)
  sums.same_members_permute(own, stored)
  permutation_map(own, stored, row => row.1)
  filters_join(real, number, is_wanted)
}

proof fn filters_join(
  rows: [(ThanksKey, Event)],
  number: StoryNumber,
  is_wanted: fn(Event) -> Bool,
) {
  claim thanks_in(rows, number).filter(is_wanted)
    == rows.filter(row => row.0.0 == number and is_wanted(row.1)).map(row => row.1)
}

spec fn Library.posted_total(self, number: StoryNumber) -> Int {
  @thanks.entries().count(row => row.0.0 == number)
}

proof fn Library.has_that_many_thanks(self, number: StoryNumber, keys: [ThanksKey]) {
  require keys.all_distinct(key => key)
  require every key in keys { key.0 == number and @thanks.row(key) is not none }
  require every (key, _) in @thanks.entries() {
    if key.0 == number { keys.has(key) }
  }

  claim keys.size == @posted_total(number)
  claim keys.count(key => not @spam.marks_reader(key.1)) == @thanks_total(number)

  listed = @thanks.entries().filter(row => row.0.0 == number).map(row => row.0)
  prove every key in keys { listed.has(key) }
  sums.same_members_permute(keys, listed)
}

// Each marked reader who thanked the story takes away one of its thanks.
proof fn Library.marks_take_one_each(self, number: StoryNumber, marked: [Text]) {
  require marked.all_distinct(reader => reader)
  require every reader in marked {
    reader.size <= Size.max_items() and @spam.marks_reader(reader)
  }

  require every (key, _) in @thanks.entries() {
    if @spam.marks_reader(key.1) { marked.has(key.1) }
  }

  claim @thanks_total(number)
    == @posted_total(number) - marked.count(reader => @thanks.row((number, reader)) is not none)

  rows = @thanks.entries().filter(row => row.0.0 == number and @spam.marks_reader(row.0.1))
  (senders, found) =
    (rows.map(row => row.0.1), marked.filter(reader => @thanks.row((number, reader)) is not none))
  prove found.all_distinct(reader => reader)
  sums.same_members_permute(senders, found)
}

pub proof fn Library.has_the_same_events(self, other: Library) {
  require @has_posts_of(other)
  require every number: StoryNumber { @spam.marks_story(number) == other.spam.marks_story(number) }
  require every reader: Text {
    @spam.marks_reader(reader) == other.spam.marks_reader(reader)
  }

  claim every number: StoryNumber { @thanks_total(number) == other.thanks_total(number) }
  claim every measure: Measure, number: StoryNumber {
    identical(@events_of(measure, number), other.events_of(measure, number))
  }

  filter_same(
    @thanks.entries(),
    row => not @spam.marks_reader(row.0.1),
    row => not other.spam.marks_reader(row.0.1),
  )
}

pub proof fn Library.lists_each_story_once(self) {
  claim @numbers().all_distinct(number => number)
  claim every number: StoryNumber { @numbers().has(number) == (@stories.row(number) is not none) }
  claim every number in @numbers() { Int.min_value() <= number <= Int.max_value() }
}

// A sum over the stories that a report visits is the sum over all, if the others add nothing.
pub proof fn Library.skips_only_zeros(
  self,
  visited: [StoryNumber],
  amount: fn(StoryNumber) -> Int,
) {
  require visited.all_distinct(number => number)
  require every number in visited { amount(number) == 0 or @stories.row(number) is not none }
  require every number in @numbers() { amount(number) == 0 or visited.has(number) }
  claim visited.sum(amount) == @numbers().sum(amount)

  sums.zeros_add_nothing(visited, @numbers(), amount)
}
