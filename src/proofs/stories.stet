// Why a walk over the thanks gives each of a story's once, and when a report may skip stories.
part of stories

// A proof's own lists have no limits, so it has to say that one holds what a table could.
spec fn are_storable(rows: [(ThanksKey, Event)]) -> Bool {
  every (key, _) in rows {
    Int.min_value() <= key.0 <= Int.max_value() and key.1.size <= Size.max_items()
  }
}

spec fn Library.is_spam(self, key: ThanksKey) -> Bool {
  @spam.marks_story(key.0) or @spam.marks_reader(key.1)
}

proof fn Library.has_each_thanks_once(
  self,
  seen: [(ThanksKey, Event)],
  number: StoryNumber,
  is_wanted: fn(Event) -> Bool,
) {
  require seen.all_distinct(row => row.0)
  require every reader: Text, event: Event {
    seen.has(((number, reader), event))
      == (@thanks.row((number, reader)) == event
        and not @spam.marks_reader(reader)
        and is_wanted(event))
  }

  claim is_permutation(thanks_in(seen, number), @real_thanks(number).filter(is_wanted))

  own = seen.filter(row => row.0.0 == number)
  real = @thanks.entries().filter(row => not @spam.marks_reader(row.0.1))
  stored = real.filter(row => row.0.0 == number and is_wanted(row.1))
  prove @thanks.entries().all_distinct(row => row)
  prove seen.all_distinct(row => row)
  prove own.all_distinct(row => row)
  prove stored.all_distinct(row => row)
  sums.same_members_permute(own, stored)
  permutation_map(own, stored, row => row.1)
  filters_join(real, number, is_wanted)
}

proof fn filters_join(
  rows: [(ThanksKey, Event)],
  number: StoryNumber,
  is_wanted: fn(Event) -> Bool,
) {
  claim thanks_in(rows, number).filter(is_wanted)
    == rows.filter(row => row.0.0 == number and is_wanted(row.1)).map(row => row.1)
}

pub proof fn Library.lists_each_story_once(self) {
  claim @numbers().all_distinct(number => number)
  claim every number: StoryNumber { @numbers().has(number) == (@stories.row(number) is not none) }
  claim every number in @numbers() { Int.min_value() <= number <= Int.max_value() }
}

// A sum over the stories that a report visits is the sum over all, if the others add nothing.
pub proof fn Library.skips_only_zeros(
  self,
  visited: [StoryNumber],
  amount: fn(StoryNumber) -> Int,
) {
  require visited.all_distinct(number => number)
  require every number in visited { amount(number) == 0 or @stories.row(number) is not none }
  require every number in @numbers() { amount(number) == 0 or visited.has(number) }
  claim visited.sum(amount) == @numbers().sum(amount)

  sums.zeros_add_nothing(visited, @numbers(), amount)
}
