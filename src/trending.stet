// Which tags are rising: those that earned more in a period than they had in the one before it.
//
// Every doubt counts against the tag. The recent count has only what the tag earned. The previous
// one has all that it had, and all that the report's arrangement puts under it, so a merge adds a
// tag's past along with its present, and an unnesting doesn't take it away.
part proofs/trending

import ./arrangements { Arrangements, Version }
import ./credit { Scope }
import ./periods { Period }
import ./stories { Event, Library, Measure }
import ./tags { TagId }
import ./timelines { Timeline }

pub data Momentum { recent: Int = 0, previous: Int = 0 }

pub fn Momentum.rise(self) -> Int { @recent - @previous }

// A story's tags over time, and its events in the two periods.
data ActiveStory { history: Timeline<List<TagId>>, events: List<Event> }

// `start` is where the recent period takes over from the previous one.
fn ActiveStory.momentum(self, scope: Scope, start: Moment) -> Momentum {
  claim result.recent <= @count_in(scope, start, :recent)
  claim result.previous >= @count_in(scope, start, :previous)

  standings = @history.map(tags => scope.standing(tags))
  counts_now = standings.latest().counts()
  var momentum = Momentum {}
  for done, event in @events {
    invariant momentum.recent <= @events[..done].count(it => @is_in(scope, start, :recent, it))
    invariant momentum.previous >= @events[..done].count(it => @is_in(scope, start, :previous, it))

    then = standings.before(event.at)
    prove then.version == scope.version and every version: Version {
      then.holds(version) == scope.covers(version, @history.before(event.at))
    }

    if event.at >= start {
      if counts_now and then.had(event) { momentum.recent += 1 }
    } else if counts_now or then.counts() or then.had(event) {
      momentum.previous += 1
    }
  }

  momentum
}

// `ever_tagged` has positions in `stories`.
type Activity { stories: List<ActiveStory> = [], ever_tagged: Map<TagId, List<Int>> = Map() }
  claim every position in 0..@stories.size {
    every at: Moment {
      every tag in @stories[position].history.before(at) { is_filed(@ever_tagged, tag, position) }
    }
  }

fn Activity.of(library: Library, measure: Measure, start: Moment, end: Moment) -> Activity {
  var activity = Activity {}
  for story, events in library.events_between(measure, start, end) {
    activity.add(ActiveStory { history: library.tag_history(story), events })
  }

  activity
}

fn Activity.add(edit self, take story: ActiveStory) {
  tags = story.history.values().flat_map(tagging => tagging)
  prove every at: Moment {
    every tag in story.history.before(at) { tags.has(tag) }
  }

  file_under(edit @ever_tagged, tags, @stories.size)
  @stories.push(story)
}

fn file_under(edit positions: Map<TagId, List<Int>>, tags: [TagId], position: Int) {
  claim every tag in tags { is_filed(positions, tag, position) }
  claim every tag: TagId, other: Int {
    if is_filed(old positions, tag, other) { is_filed(positions, tag, other) }
  }

  for tag in tags { positions.get_or_insert(tag, []).push(position) }
}

// The positions of the stories that were ever tagged with anything that was ever in the scope.
fn Activity.positions_in(self, scope: Scope) -> Set<Int> {
  claim every tag: TagId, position: Int {
    if scope.under.has(tag) and is_filed(@ever_tagged, tag, position) { result.has(position) }
  }

  var positions = Set<Int>()
  for tag, _ in scope.under { positions.extend(@ever_tagged.get(tag) else continue) }

  positions
}

fn Activity.momentum(self, scope: Scope, start: Moment) -> Momentum {
  spec recent = @stories.map(story => story.count_in(scope, start, :recent))
  spec previous = @stories.map(story => story.count_in(scope, start, :previous))
  claim result.recent <= recent.sum() and result.previous >= previous.sum()

  positions = @positions_in(scope).keys()
  var total = Momentum {}
  for done, position in positions {
    invariant total.recent <= sum_at(recent, positions[..done])
    invariant total.previous >= sum_at(previous, positions[..done])

    momentum = @stories[position].momentum(scope, start)
    total.recent += momentum.recent
    total.previous += momentum.previous
  }

  proof zeros_add_nothing(recent, positions)
  proof zeros_add_nothing(previous, positions)
  total
}

fn Activity.rising(
  self,
  arrangements: Arrangements,
  version: Version,
  start: Moment,
) -> List<(TagId, Momentum)> {
  // Reorganization alone never lists a tag. Something was published or thanked in the period, and
  // the tags that the story had then led to it by the decisions that stood then.
  claim every listed in result { @has_news_under(arrangements, version, listed.0, start) }

  // Nor does anything list a tag that had no more in the period than in the one before.
  claim every listed in result {
    @count_had(arrangements, version, listed.0, start, :recent)
      > @count_had(arrangements, version, listed.0, start, :previous)
  }

  oldest = @oldest_arrangement(version)
  var found = List<(TagId, Momentum)>()
  for tag in arrangements.walk(version, :up, @ever_tagged.keys()) {
    if arrangements.merged_into(version, tag) is not none { continue }
    scope = credit.scope_of(arrangements, oldest, version, tag)
    momentum = @momentum(scope, start)
    proof @scope_shows_what_was_had(scope, arrangements, tag, start, :recent)
    proof @scope_shows_what_was_had(scope, arrangements, tag, start, :previous)
    proof @a_rise_is_news(arrangements, version, tag, start)
    if momentum.rise() > 0 { found.push((tag, momentum)) }
  }

  found
}

// The oldest arrangement that a report on `version` has to look at.
fn Activity.oldest_arrangement(self, version: Version) -> Version {
  claim result <= version
  claim every story in @stories {
    every event in story.events { result <= event.arrangement }
  }

  var oldest = version
  for story in @stories {
    for event in story.events { oldest = min(oldest, event.arrangement) }
  }

  oldest
}

// Which of the two periods an event is in.
spec type Half = previous | recent

spec fn half_of(event: Event, start: Moment) -> Half {
  if event.at >= start { :recent } else { :previous }
}

// Whether `tag` had this event of the story's, for a report on the arrangement `version`.
spec fn ActiveStory.was_under(
  self,
  arrangements: Arrangements,
  version: Version,
  tag: TagId,
  event: Event,
) -> Bool {
  credit.counted(
    arrangements,
    min(event.arrangement, version),
    version,
    @history.before(event.at),
    tag,
  )
}

spec fn Activity.count_had(
  self,
  arrangements: Arrangements,
  version: Version,
  tag: TagId,
  start: Moment,
  half: Half,
) -> Int {
  @stories.sum(
    story => story.events.count(
      event => half_of(event, start) == half and story.was_under(arrangements, version, tag, event)
    )
  )
}

spec fn Activity.has_news_under(
  self,
  arrangements: Arrangements,
  version: Version,
  tag: TagId,
  start: Moment,
) -> Bool {
  any story in @stories {
    any event in story.events {
      event.at >= start and story.was_under(arrangements, version, tag, event)
    }
  }
}

// Returns the main tags that are rising, in no particular order.
pub fn rising(
  library: Library,
  arrangements: Arrangements,
  version: Version,
  measure: Measure,
  period: Period,
) -> List<(TagId, Momentum)> {
  (start, end) = (period.start(), period.end())
  Activity.of(library, measure, start - (end - start), end).rising(arrangements, version, start)
}
