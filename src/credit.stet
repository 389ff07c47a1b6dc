// Which publications and thanks a tag had when they happened, and which came to it by
// reorganization.
import ./arrangements { Arrangements, Version, Way, is_found }
import ./spans { SpanSet }
import ./stories { Event, Library, StoryNumber }
import ./tags { TagId }

// Whether a story with these tags counted under `broad` in the arrangement `version`, for a report
// on the arrangement `seen_from`.
pub spec fn counted(
  arrangements: Arrangements,
  version: Int,
  seen_from: Int,
  tags: [TagId],
  broad: TagId,
) -> Bool {
  any own in tags {
    arrangements.reaches(Way { version, seen_from, direction: :up }, own, broad)
  }
}

// Whether `tag` had this event of a story's, for a report on the arrangement `version`.
pub spec fn had(
  library: Library,
  arrangements: Arrangements,
  version: Int,
  tag: TagId,
  number: StoryNumber,
  event: Event,
) -> Bool {
  counted(
    arrangements,
    min(event.arrangement, version),
    version,
    library.tags_before(number, event.judged_at()),
    tag,
  )
}

// What a tag had is what it really counted at the time, however the tags were refiled afterward.
// The one exception is a merge that stood then and has been separated.
pub proof fn refiling_keeps_what_was_had(
  arrangements: Arrangements,
  then: Version,
  seen_from: Version,
  tags: [TagId],
  broad: TagId,
) {
  spec was_under = any own in tags { arrangements.is_under(then, own, broad) }
  spec loses_a_merge = any link: Version, lower: TagId, upper: TagId {
    arrangements.joins(then, link, lower, upper) and arrangements.is_separated(seen_from, link)
  }

  claim if counted(arrangements, then, seen_from, tags, broad) { was_under }
  claim if was_under and not loses_a_merge { counted(arrangements, then, seen_from, tags, broad) }

  (real, seen) = (
    Way { version: then, seen_from: then, direction: :up },
    Way { version: then, seen_from, direction: :up },
  )
  arrangements.reach_stays(seen, arrangements, real)
  if not loses_a_merge { arrangements.reach_stays(real, arrangements, seen) }
}

// What's under one tag, for a report on the arrangement `version`. `under` has each tag that is or
// was, with the arrangements in which it was.
pub data Scope { version: Version, under: Map<TagId, SpanSet> }

pub spec fn Scope.covers(self, version: Int, tags: [TagId]) -> Bool {
  any own in tags { is_found(@under, own, version) }
}

// The scope knows of no arrangement before `oldest`.
pub fn scope_of(
  arrangements: Arrangements,
  oldest: Version,
  version: Version,
  tag: TagId,
) -> Scope {
  claim result.version == version
  claim every then: Version, tags: List<TagId> {
    result.covers(then, tags)
      == (oldest <= then <= version and counted(arrangements, then, version, tags, tag))
  }

  prove every then: Version, own: TagId {
    arrangements.reaches(Way { version: then, seen_from: version, direction: :down }, tag, own)
      == arrangements.reaches(Way { version: then, seen_from: version, direction: :up }, own, tag)
  } by {
    arrangements.down_mirrors_up(then, version)
  }

  Scope { version, under: arrangements.walk_history(oldest, version, version, :down, [tag]) }
}

// The tags that count here in the report's arrangement.
pub fn Scope.tags(self) -> List<TagId> {
  claim every tag: TagId { result.has(tag) == is_found(@under, tag, @version) }

  @under.keys().filter(tag => @under[tag].has(@version))
}

// When a story with certain tags counts in a scope. It's worked out once for all of its events.
pub type Standing { pub readonly version: Version, by_tag: List<read SpanSet> }

pub fn Scope.standing(self, tags: [TagId]) -> Standing {
  from self
  claim result.version == @version
  claim every version: Version { result.holds(version) == @covers(version, tags) }

  var by_tag = List<read SpanSet>()
  for tag in tags { by_tag.push(@under.get(tag) else continue) }
  Standing { version: @version, by_tag }
}

pub spec fn Standing.holds(self, version: Int) -> Bool {
  any versions in @by_tag { versions.holds(version) }
}

fn Standing.counts_in(self, version: Version) -> Bool {
  claim result == @holds(version)

  @by_tag.any(versions => versions.has(version))
}

// Whether the story counts in the report's arrangement.
pub fn Standing.counts(self) -> Bool { @counts_in(@version) }

// Whether the story counted when the event happened. If the report's arrangement is older than the
// event, it stands in for the event's.
pub fn Standing.had(self, event: Event) -> Bool { @counts_in(min(event.arrangement, @version)) }
