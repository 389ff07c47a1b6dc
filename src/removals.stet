// When each story was taken down, and when it was put back.
import server/store
import ./history_tables { replaces_at_most_one_row }
import ./stories { StoryNumber }

// A row is true for a removal, and false for a restoration.
pub type Removals { changes: store.Table<(StoryNumber, Moment), Bool> = store.Table() }
pub Removals is store.Tables { may edit }

pub fn Removals.new() -> Removals { Removals {} }

// What was posted for the story with just that time.
pub spec fn Removals.posted(self, number: StoryNumber, at: Moment) -> Bool? {
  @changes.row((number, at))
}

// Whether the story has a removal with no restoration after it.
pub spec fn Removals.stands(self, number: StoryNumber) -> Bool {
  any at: Moment {
    @posted(number, at) == true and every later: Moment {
      if later > at { @posted(number, later) != false }
    }
  }
}

// The same, out of those that are dated before `moment`.
pub spec fn Removals.stood_before(self, number: StoryNumber, moment: Moment) -> Bool {
  any at: Moment {
    at < moment and @posted(number, at) == true and every later: Moment {
      if at < later < moment { @posted(number, later) != false }
    }
  }
}

// Whether this is `earlier` with one more removal or restoration, and no other change.
pub spec fn Removals.records(
  self,
  earlier: Removals,
  number: StoryNumber,
  at: Moment,
  is_removed: Bool,
) -> Bool {
  @posted(number, at) == is_removed and @changes.differs_only_at(earlier.changes, (number, at))
}

// Of two with the same time, the last to arrive decides.
pub fn Removals.record(edit self, number: StoryNumber, at: Moment, is_removed: Bool) {
  claim @records(old self, number, at, is_removed)

  @changes.put((number, at), is_removed)
}

// The time of the story's latest removal or restoration, and whether it was a removal.
pub fn Removals.latest(self, number: StoryNumber) -> (Moment, Bool)? {
  claim if result is some((at, is_removed)) { @posted(number, at) == is_removed }
  claim every at: Moment {
    if @posted(number, at) is not none { result is some((latest, _)) and at <= latest }
  }

  [(key, is_removed)] = @changes.all().under(number).reversed().limit(1).to_list() else return none
  (key.1, is_removed)
}

pub fn Removals.has(self, number: StoryNumber) -> Bool {
  claim result == @stands(number)

  @changes.size() > 0 and @latest(number) is some((_, true))
}

pub fn Removals.had_before(self, number: StoryNumber, moment: Moment) -> Bool {
  claim result == @stood_before(number, moment)

  if @changes.size() == 0 { return false }
  last = @changes.all().under(number).before((number, moment)).reversed().limit(1).to_list()
  prove every (key, is_removed) in last {
    key.0 == number and key.1 < moment and @posted(number, key.1) == is_removed
  }

  prove every at: Moment {
    if at < moment and @posted(number, at) is not none { last.size == 1 and at <= last[0].0.1 }
  }

  last is [(_, true)]
}

pub fn Removals.keeps_all_of(self, earlier: Removals) -> Bool {
  replaces_at_most_one_row(@changes, earlier.changes)
}
