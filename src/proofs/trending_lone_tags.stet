// Why the trending list's short cut gives a lone tag the same numbers as the definition does.
part of trending

// What the stint adds to a half for `tag`, if that's a lone tag.
spec fn Stint.lone_count(self, tag: TagId, start: Moment, half: Half) -> Int {
  is_earned = @tags_then().has(tag) and @tags_now.has(tag) and not @is_removed
  match half {
    :recent => if is_earned { @events.count(event => event.at >= start) } else { 0 }
    :previous => if @has(tag) { @events.count(event => event.at < start) } else { 0 }
  }
}

spec fn lone_total(stints: [Stint], tag: TagId, start: Moment, half: Half) -> Int {
  stints.sum(stint => stint.lone_count(tag, start, half))
}

// A tag that none of the stints has gets no momentum.
spec fn are_lone_counts(momentum: Momentum?, stints: [Stint], tag: TagId, start: Moment) -> Bool {
  (momentum is not none) == (any stint in stints { stint.has(tag) })
    and (momentum?.recent else 0) == lone_total(stints, tag, start, :recent)
    and (momentum?.previous else 0) == lone_total(stints, tag, start, :previous)
}

spec fn Stint.adds_lone_counts(
  self,
  before: Momentum?,
  after: Momentum?,
  tag: TagId,
  start: Moment,
) -> Bool {
  (after is not none) == (before is not none or @has(tag))
    and (after?.recent else 0) == (before?.recent else 0) + @lone_count(tag, start, :recent)
    and (after?.previous else 0) == (before?.previous else 0) + @lone_count(tag, start, :previous)
}

// Whether these are the lone tags that rise by their lone counts, each once and with those counts.
spec fn Activity.are_rising_lone(
  self,
  listed: [(TagId, Momentum)],
  arrangements: Arrangements,
  start: Moment,
) -> Bool {
  listed.all_distinct(row => row.0)
    and (every (tag, momentum) in listed { are_lone_counts(momentum, @stints, tag, start) })
    and every tag: TagId {
      (any row in listed { row.0 == tag })
        == (not arrangements.is_named(tag)
          and lone_total(@stints, tag, start, :recent) > lone_total(@stints, tag, start, :previous))
    }
}

proof fn Stint.lone_count_is_share(self, subject: Subject, tag: TagId, half: Half) {
  require @mirrors(subject.library), not subject.arrangements.is_named(tag)
  require every event in @events { subject.earliest <= event.at < subject.end }
  claim @lone_count(tag, subject.start, half) == subject.share(tag, half, @story, @events)

  subject.arrangements.unnamed_tag_is_alone(tag)
  prove every then: Int, tags: List<TagId> {
    credit.counted(subject.arrangements, then, subject.version, tags, tag) == tags.has(tag)
  }
}

// A tag that no decision has named counts just the stints that have it.
proof fn Activity.lone_counts_are_whole(self, subject: Subject, tag: TagId) {
  require @is_for(subject), not subject.arrangements.is_named(tag)
  claim lone_total(@stints, tag, subject.start, :recent) == subject.recent(tag)
  claim lone_total(@stints, tag, subject.start, :previous) == subject.previous(tag)

  prove every position in 0..@stints.size {
    every event in @stints[position].events { subject.earliest <= event.at < subject.end }
  } by {
    stint_is_in_its_story(@stints, position)
  }

  // In each half, every stint adds just its share.
  prove every stint in @stints {
    stint.lone_count(tag, subject.start, :recent)
      == subject.share(tag, :recent, stint.story, stint.events)
  } by {
    stint.lone_count_is_share(subject, tag, :recent)
  }

  prove every stint in @stints {
    stint.lone_count(tag, subject.start, :previous)
      == subject.share(tag, :previous, stint.story, stint.events)
  } by {
    stint.lone_count_is_share(subject, tag, :previous)  // as for the recent half
  }

  @has_every_share(subject, tag, :recent)
  @has_every_share(subject, tag, :previous)
  subject.shares_add_up(tag)
}

proof fn Activity.lone_tags_are_listed(self, subject: Subject, listed: [(TagId, Momentum)]) {
  require @is_for(subject), @are_rising_lone(listed, subject.arrangements, subject.start)
  claim subject.lists_rising(listed, are_named: false)

  prove every tag: TagId {
    if not subject.arrangements.is_named(tag) {
      subject.arrangements.is_main(subject.version, tag)
        and lone_total(@stints, tag, subject.start, :recent) == subject.recent(tag)
        and lone_total(@stints, tag, subject.start, :previous) == subject.previous(tag)
    }
  } by {
    subject.arrangements.unnamed_tag_is_alone(tag)
    @lone_counts_are_whole(subject, tag)
  }
}
