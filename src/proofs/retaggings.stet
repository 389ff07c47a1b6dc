// Why a retagging changes a story's tags only from its own time until the next retagging.
part of stories

// Whether the story has a retagging after `at`, and before `moment`.
spec fn Library.is_outdone(self, number: StoryNumber, at: Moment, moment: Moment) -> Bool {
  any later: Moment {
    at < later < moment and @retaggings.row((number, later)) is not none
  }
}

spec fn Library.is_last_before(self, number: StoryNumber, at: Moment, moment: Moment) -> Bool {
  at < moment and @retaggings.row((number, at)) is not none and not @is_outdone(number, at, moment)
}

proof fn Library.last_retagging_decides(self, number: StoryNumber, moment: Moment) {
  claim (any at: Moment {
    @is_last_before(number, at, moment)
      and @retaggings.row((number, at)) == @tags_before(number, moment)
  })
    or (@tags_before(number, moment) == (@stories.row(number)?.first_tags else [])
      and every at: Moment {
        if at < moment { @retaggings.row((number, at)) is none }
      })

  earlier = @retaggings.entries().filter(row => row.0.0 == number and row.0.1 < moment)
  last = earlier.last() else return
  prove @is_last_before(number, last.0.1, moment)
}

// A retagging of the story `retagged` at `at` only matters to the moments that it's the last
// before.
proof fn Library.same_last_same_tags(
  self,
  earlier: Library,
  retagged: StoryNumber,
  at: Moment,
  number: StoryNumber,
  moment: Moment,
) {
  require @retaggings.differs_only_at(earlier.retaggings, (retagged, at))
  require @stories.row(number)?.first_tags == earlier.stories.row(number)?.first_tags
  require number != retagged or at >= moment or earlier.is_outdone(retagged, at, moment)
  claim @tags_before(number, moment) == earlier.tags_before(number, moment)

  @last_retagging_decides(number, moment)
  earlier.last_retagging_decides(number, moment)
}
