// Why a tag's growth counts every event, though only some of the stories are visited.
part of growth

spec type Part = before | after | earned | restored | removed

spec fn Growth.part(self, part: Part) -> Int {
  match part {
    :before => @before
    :after => @after
    :earned => @earned
    :restored => @restored
    :removed => @removed
  }
}

spec fn Subject.is_in(self, part: Part, number: StoryNumber, event: Event) -> Bool {
  match part {
    :before => @counts_before(number, event)
    :after => @counts_after(number, event)
    :earned => @earns(number, event)
    :restored => @is_restored(number, event)
    :removed => @is_removed(number, event)
  }
}

// What one story adds to a part.
spec fn Subject.share(self, part: Part, measure: Measure, number: StoryNumber) -> Int {
  @library.events_of(measure, number).count(event => @is_in(part, number, event))
}

spec fn Edge.has(self, library: Library, number: StoryNumber) -> Bool {
  @scope.covers(@scope.version, library.tags_before(number, @at))
}

// The same as `Subject.is_in`, as the scopes show it.
spec fn is_in_scope(
  part: Part,
  library: Library,
  start: Edge,
  end: Edge,
  number: StoryNumber,
  event: Event,
) -> Bool {
  was_removed = library.removals.stood_before(number, start.at)
  ends_removed = library.removals.stood_before(number, end.at)
  counted_before = event.at < start.at and start.has(library, number) and not was_removed
  counts_after = event.at < end.at and end.has(library, number) and not ends_removed
  match part {
    :before => counted_before
    :after => counts_after
    :restored => counts_after and event.at < start.at and was_removed
    :removed => counted_before and ends_removed
    :earned => event.at >= start.at
      and counts_after
      and end.scope.covers(
        min(event.arrangement, end.scope.version),
        library.tags_before(number, event.judged_at()),
      )
  }
}

proof fn Subject.adds_up(self, part: Part, measure: Measure, visited: [StoryNumber]) {
  require visited.all_distinct(number => number)
  require every number in visited { @library.stories.row(number) is not none }
  require every number: StoryNumber, event: Event {
    if @is_in(part, number, event) { visited.has(number) }
  }

  claim visited.sum(number => @share(part, measure, number))
    == @library.tally(measure, (number, event) => @is_in(part, number, event))

  @library.skips_only_zeros(visited, number => @share(part, measure, number))
}

proof fn Growth.misses_nothing(self, subject: Subject, measure: Measure, visited: [StoryNumber]) {
  require visited.all_distinct(number => number)
  require every number in visited { subject.library.stories.row(number) is not none }
  require every part: Part, number: StoryNumber, event: Event {
    if subject.is_in(part, number, event) { visited.has(number) }
  }

  require every part: Part {
    @part(part) == visited.sum(number => subject.share(part, measure, number))
  }

  claim @is_of(subject, measure)

  subject.adds_up(:before, measure, visited)
  prove @part(:before)
    == subject.library.tally(measure, (number, event) => subject.counts_before(number, event))
  subject.adds_up(:after, measure, visited)
  prove @part(:after)
    == subject.library.tally(measure, (number, event) => subject.counts_after(number, event))
  subject.adds_up(:earned, measure, visited)
  prove @part(:earned)
    == subject.library.tally(measure, (number, event) => subject.earns(number, event))
  subject.adds_up(:restored, measure, visited)
  prove @part(:restored)
    == subject.library.tally(measure, (number, event) => subject.is_restored(number, event))
  subject.adds_up(:removed, measure, visited)
  prove @part(:removed)
    == subject.library.tally(measure, (number, event) => subject.is_removed(number, event))
}

// Whether both reports put each event in the same parts.
pub spec fn Subject.counts_just_as(self, other: Subject) -> Bool {
  identical(@library, other.library) and every number: StoryNumber, event: Event {
    @counts_before(number, event) == other.counts_before(number, event)
      and @counts_after(number, event) == other.counts_after(number, event)
      and @earns(number, event) == other.earns(number, event)
      and @is_removed(number, event) == other.is_removed(number, event)
      and @is_restored(number, event) == other.is_restored(number, event)
  }
}

pub proof fn Growth.same_events_same_growth(self, a: Subject, b: Subject, measure: Measure) {
  require a.counts_just_as(b)
  claim @is_of(a, measure) == @is_of(b, measure)

  prove a.library.tally(measure, (number, event) => a.counts_before(number, event))
    == b.library.tally(measure, (number, event) => b.counts_before(number, event))
  prove a.library.tally(measure, (number, event) => a.counts_after(number, event))
    == b.library.tally(measure, (number, event) => b.counts_after(number, event))
  prove a.library.tally(measure, (number, event) => a.earns(number, event))
    == b.library.tally(measure, (number, event) => b.earns(number, event))
  prove a.library.tally(measure, (number, event) => a.is_removed(number, event))
    == b.library.tally(measure, (number, event) => b.is_removed(number, event))
  prove a.library.tally(measure, (number, event) => a.is_restored(number, event))
    == b.library.tally(measure, (number, event) => b.is_restored(number, event))
}
