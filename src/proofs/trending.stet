// Why a tag's momentum counts every event that it should, though only some of the stints are
// visited.
part of trending

spec fn is_filed(positions: Map<TagId, List<Int>>, tag: TagId, position: Int) -> Bool {
  positions.get(tag) is some(filed) and filed.has(position)
}

spec fn Stint.has(self, tag: TagId) -> Bool { @tags_then().has(tag) or @tags_now.has(tag) }

// Whether this is of a stored story, with the tags that it had at each event and has now.
spec fn Stint.mirrors(self, library: Library) -> Bool {
  library.stories.row(@story) is not none
    and @is_removed == library.removals.stands(@story)
    and @tags_now == library.latest_tags(@story)
    and every event in @events {
      @tags_then() == library.tags_before(@story, event.judged_at())
    }
}

// One story's events, from all of its stints.
spec fn events_in(stints: [Stint], number: StoryNumber) -> [Event] {
  last = stints.last() else return []
  events_in(stints[..stints.size - 1], number) + if last.story == number { last.events } else { [] }
}

// Whether this has each event in that time, once.
spec fn Activity.mirrors(
  self,
  library: Library,
  measure: Measure,
  start: Moment,
  end: Moment,
) -> Bool {
  (every stint in @stints { stint.mirrors(library) }) and every number: StoryNumber {
    is_permutation(
      events_in(@stints, number),
      library.events_of(measure, number).filter(event => start <= event.at < end),
    )
  }
}

// Whether this has the events of the subject's two periods.
spec fn Activity.is_for(self, subject: Subject) -> Bool {
  subject.earliest <= subject.start <= subject.end
    and @mirrors(subject.library, subject.measure, subject.earliest, subject.end)
}

// Whether these are the rising tags that a decision has named, or else those that none has, each
// once and with the right numbers.
spec fn Subject.lists_rising(self, listed: [(TagId, Momentum)], are_named: Bool) -> Bool {
  listed.all_distinct(row => row.0)
    and (every (tag, momentum) in listed {
      momentum.recent == @recent(tag) and momentum.previous == @previous(tag)
    })
    and every tag: TagId {
      (@is_rising(tag) and @arrangements.is_named(tag) == are_named)
        == any row in listed { row.0 == tag }
    }
}

// Which of the two periods an event is in.
spec type Half = previous | recent

// Whether the event counts in that half of the momentum, as the scope shows it.
spec fn Stint.is_in(self, scope: Scope, start: Moment, half: Half, event: Event) -> Bool {
  had = scope.covers(min(event.arrangement, scope.version), @tags_then())
  counts_now = scope.covers(scope.version, @tags_now)
  match half {
    :recent => event.at >= start and had and counts_now and not @is_removed
    :previous =>
      event.at < start and (had or counts_now or scope.covers(scope.version, @tags_then()))
  }
}

spec fn Stint.count_in(self, scope: Scope, start: Moment, half: Half) -> Int {
  @events.count(it => @is_in(scope, start, half, it))
}

spec fn sum_at(counts: [Int], positions: [Int]) -> Int {
  positions.sum(position => counts.get(position) else 0)
}

proof fn zeros_add_nothing(counts: [Int], positions: [Int]) {
  require positions.all_distinct(position => position)
  require every i in 0..counts.size { counts[i] == 0 or positions.has(i) }
  claim sum_at(counts, positions) == counts.sum()

  last = positions.last() else return
  others = positions[..positions.size - 1]
  rest = if 0 <= last < counts.size { counts.with_item_at(last, 0) } else { counts }
  zeros_add_nothing(rest, others)
}

// The same as `Stint.is_in`, from the stored rows.
spec fn Subject.is_in(self, tag: TagId, half: Half, number: StoryNumber, event: Event) -> Bool {
  match half {
    :recent => @is_recent(tag, number, event)
    :previous => @is_previous(tag, number, event)
  }
}

// What some of a story's events add to a half.
spec fn Subject.share(self, tag: TagId, half: Half, number: StoryNumber, events: [Event]) -> Int {
  events.count(event => @is_in(tag, half, number, event))
}

spec fn Subject.total(self, tag: TagId, half: Half) -> Int {
  @library.numbers().sum(number => @share(tag, half, number, @library.events_of(@measure, number)))
}

proof fn Subject.shares_add_up(self, tag: TagId) {
  claim @recent(tag) == @total(tag, :recent)
  claim @previous(tag) == @total(tag, :previous)
}

spec fn Subject.is_shown_by(self, scope: Scope, oldest: Int, tag: TagId) -> Bool {
  scope.version == @version and oldest <= @version and every then: Version, tags: List<TagId> {
    scope.covers(then, tags)
      == (oldest <= then <= @version and credit.counted(@arrangements, then, @version, tags, tag))
  }
}

proof fn Stint.scope_shows_share(
  self,
  subject: Subject,
  scope: Scope,
  oldest: Version,
  tag: TagId,
  half: Half,
) {
  require @mirrors(subject.library), subject.is_shown_by(scope, oldest, tag)
  require every event in @events {
    oldest <= event.arrangement and subject.earliest <= event.at < subject.end
  }

  claim @count_in(scope, subject.start, half) == subject.share(tag, half, @story, @events)
}

proof fn stint_is_in_its_story(stints: [Stint], position: Int) {
  require 0 <= position < stints.size
  claim every event in stints[position].events {
    events_in(stints, stints[position].story).has(event)
  }

  if position < stints.size - 1 { stint_is_in_its_story(stints[..stints.size - 1], position) }
}

// Adding up stint by stint is the same as adding up story by story.
proof fn Subject.stints_add_up(self, stints: [Stint], tag: TagId, half: Half) {
  require every stint in stints { @library.stories.row(stint.story) is not none }
  claim stints.sum(stint => @share(tag, half, stint.story, stint.events))
    == @library.numbers().sum(number => @share(tag, half, number, events_in(stints, number)))

  last = stints.last() else return
  others = stints[..stints.size - 1]
  @stints_add_up(others, tag, half)
  at = @library.numbers().find(last.story) else return
  sum_differs_at(
    @library.numbers(),
    at,
    number => @share(tag, half, number, events_in(stints, number)),
    number => @share(tag, half, number, events_in(others, number)),
  )
}

proof fn Subject.only_its_periods_count(
  self,
  tag: TagId,
  half: Half,
  number: StoryNumber,
  events: [Event],
) {
  spec all = @library.events_of(@measure, number)
  spec in_time = all.filter(event => @earliest <= event.at < @end)

  require @earliest <= @start <= @end, is_permutation(events, in_time)

  claim @share(tag, half, number, events) == @share(tag, half, number, all)

  prove events.count(event => @is_in(tag, half, number, event))
    == in_time.count(event => @is_in(tag, half, number, event))
}

proof fn Activity.has_every_share(self, subject: Subject, tag: TagId, half: Half) {
  require @mirrors(subject.library, subject.measure, subject.earliest, subject.end)
  require subject.earliest <= subject.start <= subject.end
  claim @stints.sum(stint => subject.share(tag, half, stint.story, stint.events))
    == subject.total(tag, half)

  subject.stints_add_up(@stints, tag, half)
  prove every number in subject.library.numbers() {
    subject.share(tag, half, number, events_in(@stints, number))
      == subject.share(tag, half, number, subject.library.events_of(subject.measure, number))
  } by {
    subject.only_its_periods_count(tag, half, number, events_in(@stints, number))
  }
}

proof fn Activity.scope_shows_both_counts(
  self,
  subject: Subject,
  scope: Scope,
  oldest: Version,
  tag: TagId,
) {
  require @mirrors(subject.library, subject.measure, subject.earliest, subject.end)
  require subject.earliest <= subject.start <= subject.end, subject.is_shown_by(scope, oldest, tag)
  require every stint in @stints {
    every event in stint.events { oldest <= event.arrangement }
  }

  claim @stints.map(stint => stint.count_in(scope, subject.start, :recent)).sum()
    == subject.recent(tag)
  claim @stints.map(stint => stint.count_in(scope, subject.start, :previous)).sum()
    == subject.previous(tag)

  prove every position in 0..@stints.size {
    every event in @stints[position].events { subject.earliest <= event.at < subject.end }
  } by {
    stint_is_in_its_story(@stints, position)
  }

  prove every stint in @stints {
    stint.count_in(scope, subject.start, :recent)
      == subject.share(tag, :recent, stint.story, stint.events)
  } by {
    stint.scope_shows_share(subject, scope, oldest, tag, :recent)
  }

  prove every stint in @stints {
    stint.count_in(scope, subject.start, :previous)
      == subject.share(tag, :previous, stint.story, stint.events)
  } by {
    stint.scope_shows_share(subject, scope, oldest, tag, :previous)
  }

  @has_every_share(subject, tag, :recent)
  @has_every_share(subject, tag, :previous)
  subject.shares_add_up(tag)
}

proof fn Activity.rising_tag_is_above_a_story(self, subject: Subject, tag: TagId) {
  require @mirrors(subject.library, subject.measure, subject.earliest, subject.end)
  require subject.earliest <= subject.start <= subject.end, subject.is_rising(tag)
  claim any stint in @stints { subject.is_under(stint.tags_now, tag) }

  subject.shares_add_up(tag)
  @has_every_share(subject, tag, :recent)
  prove subject.previous(tag) >= 0
}

proof fn Subject.a_rise_is_news(self, tag: TagId) {
  require @is_rising(tag)
  claim @count_had(tag, @start, @end) > @count_had(tag, @earliest, @start)
  claim @has_news_under(tag)

  prove @recent(tag) <= @count_had(tag, @start, @end)
  prove @previous(tag) >= @count_had(tag, @earliest, @start)
  prove @count_had(tag, @earliest, @start) >= 0
}

// Whether each of the stints' tags that was ever in the scope is filed.
spec fn Activity.files_all_in(self, scope: Scope) -> Bool {
  every stint in @stints {
    every tag: TagId, version: Int {
      if stint.has(tag) and is_found(scope.under, tag, version) { @tagged.has(tag) }
    }
  }
}

spec fn Activity.files_named_tags(self, subject: Subject) -> Bool {
  every stint in @stints {
    every tag: TagId {
      if stint.has(tag) and subject.arrangements.is_named(tag) { @tagged.has(tag) }
    }
  }
}

proof fn Activity.named_tags_fill_scope(
  self,
  subject: Subject,
  scope: Scope,
  oldest: Version,
  tag: TagId,
) {
  require @files_named_tags(subject), subject.is_shown_by(scope, oldest, tag)
  require subject.arrangements.is_named(tag)
  claim @files_all_in(scope)

  prove every own: TagId, version: Int {
    if is_found(scope.under, own, version) { subject.arrangements.is_named(own) }
  } by {
    subject.arrangements.unnamed_tag_is_alone(own)
    prove scope.covers(version, [own])
  }
}

proof fn Subject.only_named_tags_lead_to(self, tag: TagId) {
  require @arrangements.is_named(tag)
  claim every own: TagId {
    if @arrangements.is_under(@version, own, tag) { @arrangements.is_named(own) }
  } by {
    @arrangements.unnamed_tag_is_alone(own)
  }
}
