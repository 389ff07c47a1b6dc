// Which tags are rising: those that earned more in a period than they had in the one before it.
//
// Every doubt counts against the tag. The recent count has only what the tag earned. The previous
// one has all that it had, and all that the report's arrangement puts under it, so a merge adds a
// tag's past along with its present, and an unnesting doesn't take it away. Nor does a removal.
part trending/lone_tags, proofs/trending, proofs/trending_lone_tags

import ./arrangements { Arrangements, Version, is_found }
import ./credit { Scope }
import ./periods { Period }
import ./stories { Event, Library, Measure, StoryNumber }
import ./tags { TagId }

pub data Momentum { recent: Int = 0, previous: Int = 0 }

pub fn Momentum.rise(self) -> Int { @recent - @previous }

fn Momentum.add(edit self, other: Momentum) {
  @recent += other.recent
  @previous += other.previous
}

// A run of a story's events in the two periods, at all of which it had the same tags. A tag's
// momentum visits only the stints that could count for it, and never a story's whole history.
data Stint {
  story: StoryNumber,
  is_removed: Bool,
  tags_now: List<TagId>,
  earlier_tags: List<TagId>?,  // none if it had its present ones, as is usual
  events: List<Event>,
}

fn Stint.tags_then(self) -> [TagId] {
  if @earlier_tags is some(earlier) { earlier } else { @tags_now }
}

// `start` is where the recent period takes over from the previous one.
fn Stint.momentum(self, scope: Scope, start: Moment) -> Momentum {
  claim result.recent == @count_in(scope, start, :recent)
  claim result.previous == @count_in(scope, start, :previous)

  then = scope.standing(@tags_then())
  counts_now = if @earlier_tags is none {
    then.counts()
  } else {
    scope.standing(@tags_now).counts()
  }

  var momentum = Momentum {}
  for event in @events {
    if event.at >= start {
      if counts_now and not @is_removed and then.had(event) { momentum.recent += 1 }
    } else if counts_now or then.counts() or then.had(event) {
      momentum.previous += 1
    }
  }

  momentum
}

// For some tags, `tagged` has the positions of the stints that had each, or whose stories have it
// now.
type Activity { stints: List<Stint> = [], tagged: Map<TagId, List<Int>> = Map() }
  claim every position in 0..@stints.size {
    every tag: TagId {
      if @tagged.has(tag) and @stints[position].has(tag) { is_filed(@tagged, tag, position) }
    }
  }

fn Activity.of(library: Library, measure: Measure, start: Moment, end: Moment) -> Activity {
  claim result.mirrors(library, measure, start, end)

  var found = library.events_between(measure, start, end)
  spec posted = found
  var activity = Activity {}

  // Each story's list is freed once it's copied, so no event is held twice.
  while not found.is_empty() {
    invariant every number: StoryNumber {
      if found.get(number) is some(left) {
        posted.get(number) == left and events_in(activity.stints, number) == []
      } else {
        events_in(activity.stints, number) == (posted.get(number) else [])
      }
    }

    story = copy found.key_at(found.size - 1)
    events = found.swap_remove(story) else panic("a map has its own keys")
    activity.add_story(library, story, events)
  }

  activity
}

fn Activity.add_story(edit self, library: Library, story: StoryNumber, events: [Event]) {
  spec earlier = old @stints
  proved require @tagged.is_empty(), every stint in @stints { stint.mirrors(library) }
  claim @tagged.is_empty()
  claim every stint in @stints { stint.mirrors(library) }
  claim every number: StoryNumber {
    events_in(@stints, number)
      == events_in(earlier, number) + if number == story { events } else { [] }
  }

  history = library.tag_history(story)
  is_removed = library.removals.has(story)
  runs = events.chunks_by(event => history.before(event.judged_at())[..])
  for done, run in runs {
    invariant every stint in @stints { stint.mirrors(library) }
    invariant every number: StoryNumber {
      events_in(@stints, number)
        == events_in(earlier, number)
          + if number == story { runs[..done].flat_map(it => it) } else { [] }
    }

    (then, now) = (history.before(run[0].judged_at())[..], history.latest()[..])
    earlier_tags: List<TagId>? = if then == now { none } else { copy then }
    @stints.push(Stint { story, is_removed, tags_now: now, earlier_tags, events: run })
  }
}

fn Activity.file(edit self, tags: [TagId]) {
  claim @stints == old @stints
  claim every tag: TagId { @tagged.has(tag) == tags.has(tag) }

  var tagged = Map<TagId, List<Int>>()
  for tag in tags { tagged[tag] = [] }
  for position, stint in @stints {
    invariant every tag: TagId { tagged.has(tag) == tags.has(tag) }

    file_under(edit tagged, stint.tags_now, position)
    if stint.earlier_tags is some(earlier) { file_under(edit tagged, earlier, position) }
  }

  @tagged = tagged
}

fn file_under(edit positions: Map<TagId, List<Int>>, tags: [TagId], position: Int) {
  claim every tag: TagId { positions.has(tag) == (old positions).has(tag) }
  claim every tag in tags {
    if positions.has(tag) { is_filed(positions, tag, position) }
  }

  claim every tag: TagId, other: Int {
    if is_filed(old positions, tag, other) { is_filed(positions, tag, other) }
  }

  for tag in tags {
    if edit positions.get(tag) is some(filed) { filed.push(position) }
  }
}

// The positions of the stints with a tag, then or now, that was ever in the scope.
fn Activity.positions_in(self, scope: Scope) -> Set<Int> {
  claim every tag: TagId, position: Int {
    if scope.under.has(tag) and is_filed(@tagged, tag, position) { result.has(position) }
  }

  var positions = Set<Int>()
  for tag, _ in scope.under { positions.extend(@tagged.get(tag) else continue) }

  positions
}

fn Activity.momentum(self, scope: Scope, start: Moment) -> Momentum {
  spec recent = @stints.map(stint => stint.count_in(scope, start, :recent))
  spec previous = @stints.map(stint => stint.count_in(scope, start, :previous))
  proved require @files_all_in(scope)
  claim result.recent == recent.sum() and result.previous == previous.sum()

  positions = @positions_in(scope).keys()
  var total = Momentum {}
  for done, position in positions {
    invariant total.recent == sum_at(recent, positions[..done])
    invariant total.previous == sum_at(previous, positions[..done])

    momentum = @stints[position].momentum(scope, start)
    total.recent += momentum.recent
    total.previous += momentum.previous
  }

  proof zeros_add_nothing(recent, positions)
  proof zeros_add_nothing(previous, positions)
  total
}

// The oldest arrangement that a report on `version` has to look at.
fn Activity.oldest_arrangement(self, version: Version) -> Version {
  claim result <= version
  claim every stint in @stints {
    every event in stint.events { result <= event.arrangement }
  }

  var oldest = version
  for stint in @stints {
    for event in stint.events { oldest = min(oldest, event.arrangement) }
  }

  oldest
}

// What a trending list is about. The period before runs from `earliest` until `start`.
pub spec data Subject {
  library: Library,
  arrangements: Arrangements,
  version: Int,
  measure: Measure,
  earliest: Moment,
  start: Moment,
  end: Moment,
}

// Whether a story with these tags is under `tag` in the report's arrangement.
pub spec fn Subject.is_under(self, tags: [TagId], tag: TagId) -> Bool {
  credit.counted(@arrangements, @version, @version, tags, tag)
}

pub spec fn Subject.had(self, tag: TagId, number: StoryNumber, event: Event) -> Bool {
  credit.had(@library, @arrangements, @version, tag, number, event)
}

// Whether the event is in the period, and the tag had it, and its story counts there now.
pub spec fn Subject.is_recent(self, tag: TagId, number: StoryNumber, event: Event) -> Bool {
  @start <= event.at < @end
    and @had(tag, number, event)
    and @is_under(@library.latest_tags(number), tag)
    and not @library.removals.stands(number)
}

// Whether it's in the period before, and the tag had it, or the story's tags then or now are under
// it. It doesn't matter whether the story has been removed.
pub spec fn Subject.is_previous(self, tag: TagId, number: StoryNumber, event: Event) -> Bool {
  @earliest <= event.at < @start
    and (@had(tag, number, event)
      or @is_under(@library.tags_before(number, event.judged_at()), tag)
      or @is_under(@library.latest_tags(number), tag))
}

pub spec fn Subject.recent(self, tag: TagId) -> Int {
  opaque
  @library.tally(@measure, (number, event) => @is_recent(tag, number, event))
}

pub spec fn Subject.previous(self, tag: TagId) -> Int {
  opaque
  @library.tally(@measure, (number, event) => @is_previous(tag, number, event))
}

pub spec fn Subject.is_rising(self, tag: TagId) -> Bool {
  @arrangements.is_main(@version, tag) and @recent(tag) > @previous(tag)
}

pub spec fn Subject.count_had(self, tag: TagId, from: Moment, until: Moment) -> Int {
  opaque
  @library.tally(@measure, (number, event) => from <= event.at < until and @had(tag, number, event))
}

// Whether something was published or thanked in the period, and the tags that the story had then
// led to `tag` by the decisions that stood then.
pub spec fn Subject.has_news_under(self, tag: TagId) -> Bool {
  opaque
  any number in @library.numbers() {
    any event in @library.events_of(@measure, number) {
      @start <= event.at < @end and @had(tag, number, event)
    }
  }
}

// Returns the main tags that are rising, in no particular order.
pub fn rising(
  library: Library,
  arrangements: Arrangements,
  version: Version,
  measure: Measure,
  period: Period,
) -> List<(TagId, Momentum)> {
  spec subject = Subject {
    library,
    arrangements,
    version,
    measure,
    earliest: period.start() - (period.end() - period.start()),
    start: period.start(),
    end: period.end(),
  }

  // Every rising tag is listed once, with the right numbers, and no other is.
  claim every tag: TagId {
    subject.is_rising(tag) == any listed in result { listed.0 == tag }
  }

  claim result.all_distinct(listed => listed.0)
  claim every (tag, momentum) in result {
    momentum.recent == subject.recent(tag) and momentum.previous == subject.previous(tag)
  }

  // Reorganization alone never lists a tag.
  claim every (tag, _) in result { subject.has_news_under(tag) }

  // Nor does anything list a tag that had no more in the period than in the one before.
  claim every (tag, _) in result {
    subject.count_had(tag, subject.start, subject.end)
      > subject.count_had(tag, subject.earliest, subject.start)
  }

  (start, end) = (period.start(), period.end())
  var activity = Activity.of(library, measure, start - (end - start), end)
  FirstPass { rising_lone, named } = activity.first_pass(arrangements, start)
  proof activity.lone_tags_are_listed(subject, rising_lone)
  activity.file(named)
  oldest = activity.oldest_arrangement(version)
  candidates = arrangements.main_tags_among(version, arrangements.walk(version, :up, named))
  prove every tag: TagId {
    if candidates.has(tag) { arrangements.is_named(tag) }
  } by {
    arrangements.unnamed_tag_is_alone(tag)
  }

  var found = List<(TagId, Momentum)>()
  for done, tag in candidates {
    invariant every other: TagId {
      (candidates[..done].has(other) and subject.is_rising(other))
        == any listed in found { listed.0 == other }
    }

    scope = credit.scope_of(arrangements, oldest, version, tag)
    proof activity.named_tags_fill_scope(subject, scope, oldest, tag)
    momentum = activity.momentum(scope, start)
    proof activity.scope_shows_both_counts(subject, scope, oldest, tag)
    if momentum.rise() > 0 { found.push((tag, momentum)) }
  }

  prove every tag: TagId {
    if subject.is_rising(tag) and arrangements.is_named(tag) { candidates.has(tag) }
  } by {
    activity.rising_tag_is_above_a_story(subject, tag)
    subject.only_named_tags_lead_to(tag)
  }

  prove every tag: TagId {
    if subject.is_rising(tag) {
      subject.has_news_under(tag)
        and subject.count_had(tag, start, end) > subject.count_had(tag, subject.earliest, start)
    }
  } by {
    subject.a_rise_is_news(tag)
  }

  found + rising_lone
}
