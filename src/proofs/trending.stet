// Why a tag's momentum counts every event that it should, though only some of the stories are
// visited.
part of trending

spec fn is_filed(positions: Map<TagId, List<Int>>, tag: TagId, position: Int) -> Bool {
  positions.get(tag) is some(filed) and filed.has(position)
}

spec fn ActiveStory.ever_has(self, tag: TagId) -> Bool {
  @history.latest().has(tag) or any at: Moment { @history.before(at).has(tag) }
}

// Whether this is a stored story, with its tags over time and just its events in that time.
spec fn ActiveStory.mirrors(
  self,
  library: Library,
  measure: Measure,
  start: Moment,
  end: Moment,
) -> Bool {
  library.stories.row(@number) is not none
    and @history.latest() == library.latest_tags(@number)
    and (every at: Moment { @history.before(at) == library.tags_before(@number, at) })
    and is_permutation(
      @events,
      library.events_of(measure, @number).filter(event => start <= event.at < end),
    )
}

// Whether this has each story with an event in that time, once.
spec fn Activity.mirrors(
  self,
  library: Library,
  measure: Measure,
  start: Moment,
  end: Moment,
) -> Bool {
  @stories.all_distinct(story => story.number)
    and (every story in @stories { story.mirrors(library, measure, start, end) })
    and every number: StoryNumber {
      (any story in @stories { story.number == number })
        or library.events_of(measure, number).filter(event => start <= event.at < end).size == 0
    }
}

// Which of the two periods an event is in.
spec type Half = previous | recent

// Whether the event counts in that half of the momentum, as the scope shows it.
spec fn ActiveStory.is_in(self, scope: Scope, start: Moment, half: Half, event: Event) -> Bool {
  then = @history.before(event.at)
  had = scope.covers(min(event.arrangement, scope.version), then)
  counts_now = scope.covers(scope.version, @history.latest())
  match half {
    :recent => event.at >= start and had and counts_now
    :previous => event.at < start and (had or counts_now or scope.covers(scope.version, then))
  }
}

spec fn ActiveStory.count_in(self, scope: Scope, start: Moment, half: Half) -> Int {
  @events.count(it => @is_in(scope, start, half, it))
}

spec fn sum_at(counts: [Int], positions: [Int]) -> Int {
  positions.sum(position => counts.get(position) else 0)
}

proof fn zeros_add_nothing(counts: [Int], positions: [Int]) {
  require positions.all_distinct(position => position)
  require every i in 0..counts.size { counts[i] == 0 or positions.has(i) }
  claim sum_at(counts, positions) == counts.sum()

  last = positions.last() else return
  others = positions[..positions.size - 1]
  rest = if 0 <= last < counts.size { counts.with_item_at(last, 0) } else { counts }
  zeros_add_nothing(rest, others)
}

// The same as `ActiveStory.is_in`, from the stored rows.
spec fn Subject.is_in(self, tag: TagId, half: Half, number: StoryNumber, event: Event) -> Bool {
  match half {
    :recent => @is_recent(tag, number, event)
    :previous => @is_previous(tag, number, event)
  }
}

// What one story adds to a half.
spec fn Subject.share(self, tag: TagId, half: Half, number: StoryNumber) -> Int {
  @library.events_of(@measure, number).count(event => @is_in(tag, half, number, event))
}

proof fn Subject.shares_add_up(self, tag: TagId) {
  claim @recent(tag) == @library.numbers().sum(number => @share(tag, :recent, number))
  claim @previous(tag) == @library.numbers().sum(number => @share(tag, :previous, number))
}

spec fn Subject.is_shown_by(self, scope: Scope, oldest: Int, tag: TagId) -> Bool {
  scope.version == @version and oldest <= @version and every then: Version, tags: List<TagId> {
    scope.covers(then, tags)
      == (oldest <= then <= @version and credit.counted(@arrangements, then, @version, tags, tag))
  }
}

proof fn ActiveStory.scope_shows_share(
  self,
  subject: Subject,
  scope: Scope,
  oldest: Version,
  tag: TagId,
  half: Half,
) {
  require @mirrors(subject.library, subject.measure, subject.earliest, subject.end)
  require subject.earliest <= subject.start <= subject.end, subject.is_shown_by(scope, oldest, tag)
  require every event in @events { oldest <= event.arrangement }
  claim @count_in(scope, subject.start, half) == subject.share(tag, half, @number)

  all = subject.library.events_of(subject.measure, @number)
  in_time = all.filter(event => subject.earliest <= event.at < subject.end)
  prove every event in @events { subject.earliest <= event.at < subject.end }
  prove every event in @events {
    @is_in(scope, subject.start, half, event) == subject.is_in(tag, half, @number, event)
  }

  prove @count_in(scope, subject.start, half)
    == @events.count(event => subject.is_in(tag, half, @number, event))
  prove @events.count(event => subject.is_in(tag, half, @number, event))
    == in_time.count(event => subject.is_in(tag, half, @number, event))
}

proof fn Activity.has_every_share(self, subject: Subject, tag: TagId, half: Half) {
  require @mirrors(subject.library, subject.measure, subject.earliest, subject.end)
  require subject.earliest <= subject.start <= subject.end
  claim @stories.sum(story => subject.share(tag, half, story.number))
    == subject.library.numbers().sum(number => subject.share(tag, half, number))

  visited = @stories.map(story => story.number)
  prove every number in subject.library.numbers() {
    subject.share(tag, half, number) == 0 or visited.has(number)
  } by {
    filter_is(
      subject.library.events_of(subject.measure, number),
      event => subject.earliest <= event.at < subject.end,
    )
  }

  subject.library.skips_only_zeros(visited, number => subject.share(tag, half, number))
}

proof fn Activity.scope_shows_both_counts(
  self,
  subject: Subject,
  scope: Scope,
  oldest: Version,
  tag: TagId,
) {
  require @mirrors(subject.library, subject.measure, subject.earliest, subject.end)
  require subject.earliest <= subject.start <= subject.end, subject.is_shown_by(scope, oldest, tag)
  require every story in @stories {
    every event in story.events { oldest <= event.arrangement }
  }

  claim @stories.map(story => story.count_in(scope, subject.start, :recent)).sum()
    == subject.recent(tag)
  claim @stories.map(story => story.count_in(scope, subject.start, :previous)).sum()
    == subject.previous(tag)

  prove every story in @stories {
    story.count_in(scope, subject.start, :recent) == subject.share(tag, :recent, story.number)
  } by {
    story.scope_shows_share(subject, scope, oldest, tag, :recent)
  }

  prove every story in @stories {
    story.count_in(scope, subject.start, :previous) == subject.share(tag, :previous, story.number)
  } by {
    story.scope_shows_share(subject, scope, oldest, tag, :previous)
  }

  @has_every_share(subject, tag, :recent)
  @has_every_share(subject, tag, :previous)
  subject.shares_add_up(tag)
}

proof fn Activity.rising_tag_is_above_a_story(self, subject: Subject, tag: TagId) {
  require @mirrors(subject.library, subject.measure, subject.earliest, subject.end)
  require subject.earliest <= subject.start <= subject.end, subject.is_rising(tag)
  claim any story in @stories { subject.is_under(story.history.latest(), tag) }

  subject.shares_add_up(tag)
  @has_every_share(subject, tag, :recent)
  prove subject.previous(tag) >= 0
}

proof fn Subject.a_rise_is_news(self, tag: TagId) {
  require @is_rising(tag)
  claim @count_had(tag, @start, @end) > @count_had(tag, @earliest, @start)
  claim @has_news_under(tag)

  prove @recent(tag) <= @count_had(tag, @start, @end)
  prove @previous(tag) >= @count_had(tag, @earliest, @start)
  prove @count_had(tag, @earliest, @start) >= 0
}
