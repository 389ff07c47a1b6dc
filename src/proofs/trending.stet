// What the trending list's two ways of counting share: why adding up the stints counts each event
// once, and why a rising tag has had something new.
part of trending

spec fn Stint.has(self, tag: TagId) -> Bool { @tags_then().has(tag) or @tags_now.has(tag) }

// Whether this is of a stored story, with the tags that it had at each event and has now.
spec fn Stint.mirrors(self, library: Library) -> Bool {
  library.stories.row(@story) is not none
    and @is_removed == library.removals.stands(@story)
    and @tags_now == library.latest_tags(@story)
    and every event in @events {
      @tags_then() == library.tags_before(@story, event.judged_at())
    }
}

// One story's events, from all of its stints.
spec fn events_in(stints: [Stint], number: StoryNumber) -> [Event] {
  last = stints.last() else return []
  events_in(stints[..stints.size - 1], number) + if last.story == number { last.events } else { [] }
}

// Whether this has each event in that time, once.
spec fn Activity.mirrors(
  self,
  library: Library,
  measure: Measure,
  start: Moment,
  end: Moment,
) -> Bool {
  (every stint in @stints { stint.mirrors(library) }) and every number: StoryNumber {
    is_permutation(
      events_in(@stints, number),
      library.events_of(measure, number).filter(event => start <= event.at < end),
    )
  }
}

// Whether this has the events of the subject's two periods.
spec fn Activity.is_for(self, subject: Subject) -> Bool {
  subject.earliest <= subject.start <= subject.end
    and @mirrors(subject.library, subject.measure, subject.earliest, subject.end)
}

// Whether `named` has just those of the stints' tags that a decision has named.
spec fn Activity.has_named_tags(self, named: [TagId], arrangements: Arrangements) -> Bool {
  every tag: TagId {
    named.has(tag) == (arrangements.is_named(tag) and any stint in @stints { stint.has(tag) })
  }
}

// Whether these are the rising tags that a decision has named, or else those that none has, each
// once and with the right numbers.
spec fn Subject.lists_rising(self, listed: [(TagId, Momentum)], are_named: Bool) -> Bool {
  listed.all_distinct(row => row.0)
    and (every (tag, momentum) in listed {
      momentum.recent == @recent(tag) and momentum.previous == @previous(tag)
    })
    and every tag: TagId {
      (@is_rising(tag) and @arrangements.is_named(tag) == are_named)
        == any row in listed { row.0 == tag }
    }
}

// Which of the two periods an event is in.
spec type Half = previous | recent

// Whether the event counts in that half of the momentum, by the stored rows.
spec fn Subject.is_in(self, tag: TagId, half: Half, number: StoryNumber, event: Event) -> Bool {
  match half {
    :recent => @is_recent(tag, number, event)
    :previous => @is_previous(tag, number, event)
  }
}

// What some of a story's events add to a half.
spec fn Subject.share(self, tag: TagId, half: Half, number: StoryNumber, events: [Event]) -> Int {
  events.count(event => @is_in(tag, half, number, event))
}

spec fn Subject.total(self, tag: TagId, half: Half) -> Int {
  @library.numbers().sum(number => @share(tag, half, number, @library.events_of(@measure, number)))
}

proof fn Subject.shares_add_up(self, tag: TagId) {
  claim @recent(tag) == @total(tag, :recent)
  claim @previous(tag) == @total(tag, :previous)
}

proof fn stint_is_in_its_story(stints: [Stint], position: Int) {
  require 0 <= position < stints.size
  claim every event in stints[position].events {
    events_in(stints, stints[position].story).has(event)
  }

  if position < stints.size - 1 { stint_is_in_its_story(stints[..stints.size - 1], position) }
}

// Adding up stint by stint is the same as adding up story by story.
proof fn Subject.stints_add_up(self, stints: [Stint], tag: TagId, half: Half) {
  require every stint in stints { @library.stories.row(stint.story) is not none }
  claim stints.sum(stint => @share(tag, half, stint.story, stint.events))
    == @library.numbers().sum(number => @share(tag, half, number, events_in(stints, number)))

  last = stints.last() else return
  others = stints[..stints.size - 1]
  @stints_add_up(others, tag, half)
  at = @library.numbers().find(last.story) else return
  sum_differs_at(
    @library.numbers(),
    at,
    number => @share(tag, half, number, events_in(stints, number)),
    number => @share(tag, half, number, events_in(others, number)),
  )
}

proof fn Subject.only_its_periods_count(
  self,
  tag: TagId,
  half: Half,
  number: StoryNumber,
  events: [Event],
) {
  spec all = @library.events_of(@measure, number)
  spec in_time = all.filter(event => @earliest <= event.at < @end)

  require @earliest <= @start <= @end, is_permutation(events, in_time)

  claim @share(tag, half, number, events) == @share(tag, half, number, all)

  prove events.count(event => @is_in(tag, half, number, event))
    == in_time.count(event => @is_in(tag, half, number, event))
}

proof fn Activity.has_every_share(self, subject: Subject, tag: TagId, half: Half) {
  require @is_for(subject)
  claim @stints.sum(stint => subject.share(tag, half, stint.story, stint.events))
    == subject.total(tag, half)

  subject.stints_add_up(@stints, tag, half)
  prove every number in subject.library.numbers() {
    subject.share(tag, half, number, events_in(@stints, number))
      == subject.share(tag, half, number, subject.library.events_of(subject.measure, number))
  } by {
    subject.only_its_periods_count(tag, half, number, events_in(@stints, number))
  }
}

proof fn Subject.a_rise_is_news(self, tag: TagId) {
  require @is_rising(tag)
  claim @count_had(tag, @start, @end) > @count_had(tag, @earliest, @start)
  claim @has_news_under(tag)

  prove @recent(tag) <= @count_had(tag, @start, @end)
  prove @previous(tag) >= @count_had(tag, @earliest, @start)
  prove @count_had(tag, @earliest, @start) >= 0
}
