// Which publications and thanks a tag earned itself, and which came to it by reorganization.
import ./arrangements { Arrangements, Version, Way }
import ./stories { Event }
import ./tags { TagId }

// The tags that count under one tag in one arrangement, each with the decision since which it has.
pub data Scope { since: Map<TagId, Version> }

pub fn scope_of(arrangements: Arrangements, version: Version, tag: TagId) -> Scope {
  claim every own: TagId, newest: Version {
    if result.since.get(own) is some(since) and since <= newest {
      arrangements.reaches(Way { version, newest, direction: :up }, own, tag)
    }
  }

  prove every newest: Version, own: TagId {
    arrangements.reaches(Way { version, newest, direction: :down }, tag, own)
      == arrangements.reaches(Way { version, newest, direction: :up }, own, tag)
  } by {
    arrangements.down_mirrors_up(version, newest)
  }

  Scope { since: arrangements.walk(version, :down, [tag]) }
}

// The decision since which a story with these tags has counted here, or none if it doesn't count.
pub fn Scope.counts_since(self, tags: [TagId]) -> Version? {
  claim if result is some(since) {
    any tag in tags { @since.get(tag) == some(since) }
  }

  claim every tag in tags {
    if @since.get(tag) is some(since) { result is some(first) and first <= since }
  }

  var earliest: Version? = none
  for tag in tags {
    since = @since.get(tag) else continue
    earliest = min(since, earliest else since)
  }

  earliest
}

// A tag earns an event if the story counted under it when that happened, and still does, by
// decisions that were already made. `then` and `now` are `counts_since` for the tags that the story
// had at the event, and for those that it ended up with.
pub fn is_earned(event: Event, then: Version?, now: Version?) -> Bool {
  then is some(since_then)
    and now is some(since_now)
    and max(since_then, since_now) <= event.arrangement
}
