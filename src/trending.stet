// Which tags are rising: those that earned more in a period than they had in the one before it.
//
// Every doubt counts against the tag. The recent count has only what the tag earned. The previous
// one has all that it had, and all that the report's arrangement puts under it, so a merge adds a
// tag's past along with its present, and an unnesting doesn't take it away.
import ./arrangements { Arrangements, Version }
import ./credit { Scope }
import ./periods { Period }
import ./stories { Event, Library, Measure }
import ./tags { TagId }
import ./timelines { Timeline }

pub data Momentum { recent: Int = 0, previous: Int = 0 }

pub fn Momentum.rise(self) -> Int { @recent - @previous }

// A story's tags over time, and its events in the two periods.
data ActiveStory { history: Timeline<List<TagId>>, events: List<Event> }

// Whether something happened from `start` on, while the story counted in `scope`.
spec fn ActiveStory.has_news_in(self, scope: Scope, start: Moment) -> Bool {
  any event in @events {
    event.at >= start
      and scope.covers(min(event.arrangement, scope.version), @history.before(event.at))
  }
}

// `start` is where the recent period takes over from the previous one.
fn ActiveStory.momentum(self, scope: Scope, start: Moment) -> Momentum {
  claim result.recent >= 0 and result.previous >= 0
  claim if result.recent > 0 { @has_news_in(scope, start) }

  standings = @history.map(tags => scope.standing(tags))
  counts_now = standings.latest().counts()
  var momentum = Momentum {}
  for event in @events {
    invariant momentum.recent >= 0 and momentum.previous >= 0
    invariant if momentum.recent > 0 { @has_news_in(scope, start) }

    then = standings.before(event.at)
    prove then.version == scope.version and every version: Version {
      then.holds(version) == scope.covers(version, @history.before(event.at))
    }

    if event.at >= start {
      if counts_now and then.had(event) { momentum.recent += 1 }
    } else if counts_now or then.counts() or then.had(event) {
      momentum.previous += 1
    }
  }

  momentum
}

// `ever_tagged` has positions in `stories`.
type Activity { stories: List<ActiveStory> = [], ever_tagged: Map<TagId, List<Int>> = Map() }

fn Activity.of(library: Library, measure: Measure, start: Moment, end: Moment) -> Activity {
  var activity = Activity {}
  for story, events in library.events_between(measure, start, end) {
    history = library.tag_history(story)
    for tag in history.values().flat_map(tags => tags) {
      activity.ever_tagged.get_or_insert(tag, []).push(activity.stories.size)
    }

    activity.stories.push(ActiveStory { history, events })
  }

  activity
}

fn Activity.momentum(self, scope: Scope, start: Moment) -> Momentum {
  claim if result.rise() > 0 {
    any story in @stories { story.has_news_in(scope, start) }
  }

  var positions = Set<Int>()
  for tag, _ in scope.under { positions.extend(@ever_tagged.get(tag) else continue) }

  var total = Momentum {}
  for position in positions {
    momentum = @stories[position].momentum(scope, start)
    total.recent += momentum.recent
    total.previous += momentum.previous
  }

  total
}

fn Activity.rising(
  self,
  arrangements: Arrangements,
  version: Version,
  start: Moment,
) -> List<(TagId, Momentum)> {
  // Reorganization alone never lists a tag. Something was published or thanked in the period, and
  // the tags that the story had then led to it by the decisions that stood then.
  claim every listed in result { @has_news_under(arrangements, version, listed.0, start) }

  var oldest = version
  for story in @stories {
    for event in story.events { oldest = min(oldest, event.arrangement) }
  }

  var found = List<(TagId, Momentum)>()
  for tag in arrangements.walk(version, :up, @ever_tagged.keys()) {
    if arrangements.merged_into(version, tag) is not none { continue }
    momentum = @momentum(credit.scope_of(arrangements, oldest, version, tag), start)
    if momentum.rise() > 0 { found.push((tag, momentum)) }
  }

  found
}

spec fn Activity.has_news_under(
  self,
  arrangements: Arrangements,
  version: Version,
  tag: TagId,
  start: Moment,
) -> Bool {
  any story in @stories {
    any event in story.events {
      then = min(event.arrangement, version)
      event.at >= start
        and credit.counted(arrangements, then, version, story.history.before(event.at), tag)
    }
  }
}

// Returns the main tags that are rising, in no particular order.
pub fn rising(
  library: Library,
  arrangements: Arrangements,
  version: Version,
  measure: Measure,
  period: Period,
) -> List<(TagId, Momentum)> {
  (start, end) = (period.start(), period.end())
  Activity.of(library, measure, start - (end - start), end).rising(arrangements, version, start)
}
