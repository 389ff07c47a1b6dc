// When each post happens.
//
// A post that has a date happens then. One that has none happens now, but it still has to follow
// some of its story's earlier posts. Those may have the same millisecond, or a later one if they
// were dated ahead or the clock was set back.
// - A thanks follows the publication and the retaggings.
// - A retagging follows those too, and the moment at which each thanks is judged.
// - A removal or a restoration follows the publication, and the other removals and restorations.
//
// A thanks belongs to the tags that its story has when it's judged. That's when it happens, unless
// it's dated ahead (`time_to_judge`).
part of stories

fn time_of_publication(at: Moment?, now: Moment) -> Moment {
  given = at else return now
  refuse_if_in_the_future(given, now)
  given
}

fn Story.time_of_thanks(self, at: Moment?, now: Moment) -> Moment {
  given = at else return now_or_after(@tagged, now)
  @checked_date(given, now)
}

fn Library.time_of_retagging(
  self,
  number: StoryNumber,
  story: Story,
  at: Moment?,
  now: Moment,
) -> Moment {
  given = at else return now_or_after(@last_tagged_or_judged(number, story), now)
  story.checked_date(given, now)
}

// This is also the time of a restoration.
fn Library.time_of_removal(
  self,
  number: StoryNumber,
  story: Story,
  at: Moment?,
  now: Moment,
) -> Moment {
  given = at else return now_or_after(@removals.latest(number)?.0 else story.published.at, now)
  story.checked_date(given, now)
}

// A thanks that's dated ahead is judged when it's posted, so that a later retagging can't get in
// before it. It still follows the retaggings that were already posted with a date before its own.
fn Library.time_to_judge(self, number: StoryNumber, at: Moment, now: Moment) -> Moment {
  claim result <= at and @is_settled(number, result, now)
  claim every then: Moment {
    if @retaggings.row((number, then)) is not none and then < at { then < result }
  }

  if at <= now { return at }
  last = @retaggings.all().under(number).before((number, at)).reversed().limit(1).keys()
  prove every key in last {
    key.0 == number and key.1 < at and @retaggings.row(key) is not none
  }

  prove every then: Moment {
    if then < at and @retaggings.row((number, then)) is not none {
      last.size == 1 and then <= last[0].1
    }
  }

  if last is [(_, retagged)] { now_or_after(retagged, now) } else { now }
}

// Now, or else the first moment after `earlier`. The same moment wouldn't do, since an event at the
// very moment of a retagging comes before it, and two retaggings can't share one.
fn now_or_after(earlier: Moment, now: Moment) -> Moment { max(now, earlier + 1us) }

fn Story.checked_date(self, given: Moment, now: Moment) -> Moment {
  refuse_if_in_the_future(given, now)
  if given < @published.at { fail Refusal.before_publication }
  given
}

// The archive's clock may be a little ahead of this machine's.
fn refuse_if_in_the_future(given: Moment, now: Moment) {
  if given > now + 1m { fail Refusal.in_the_future }
}

// The last moment at which the story got its tags, or one of its thanks is judged. A retagging that
// went before a thanks would give it to tags that never had it. That goes for spam too, since its
// mark may be cleared.
fn Library.last_tagged_or_judged(self, number: StoryNumber, story: Story) -> Moment {
  claim result >= story.tagged and @judges_no_thanks_after(number, result)

  var last = story.tagged
  for row in @thanks.all().under(number) {
    invariant every reader: Text {
      if @thanks.row((number, reader)) is some(event) {
        event.judged_at() <= last or _rest.rows_left().has((number, reader))
      }
    }

    last = max(last, row.value().judged_at())
  }

  last
}

spec fn Library.judges_no_thanks_after(self, number: StoryNumber, moment: Moment) -> Bool {
  every reader: Text {
    if @thanks.row((number, reader)) is some(event) { event.judged_at() <= moment }
  }
}

// Whether a thanks is judged by the time that it was posted, or else just after a retagging. Either
// way, there's no room before it for a new retagging that isn't dated before its posting.
spec fn Library.is_settled(self, number: StoryNumber, judged: Moment, posted: Moment) -> Bool {
  judged <= posted or any then: Moment {
    @retaggings.row((number, then)) is not none and then < judged <= then + 1us
  }
}
