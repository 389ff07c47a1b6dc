// Why a walk finds exactly the tags that a path leads to, and how paths are joined and reversed.
part of arrangements

spec data Walk {
  oldest: Int,
  newest: Int,
  seen_from: Int,
  direction: Direction,
  starts: List<TagId>,
}

spec fn Walk.way(self, version: Int) -> Way {
  Way { version, seen_from: @seen_from, direction: @direction }
}

spec fn has_arrived(waiting: Arrivals, tag: TagId, version: Int) -> Bool {
  waiting.get(tag) is some(arrivals) and any versions in arrivals { versions.holds(version) }
}

spec fn Arrangements.is_reached(self, walk: Walk, tag: TagId, version: Int) -> Bool {
  walk.oldest <= version <= walk.newest
    and any start in walk.starts { @reaches(walk.way(version), start, tag) }
}

// Whether `tag` is a start, or one link away from a tag that's found.
spec fn Arrangements.is_due(
  self,
  walk: Walk,
  found: Map<TagId, SpanSet>,
  tag: TagId,
  version: Int,
) -> Bool {
  (walk.oldest <= version <= walk.newest and walk.starts.has(tag))
    or any from: TagId, link: Version {
      is_found(found, from, version) and @crosses(walk.way(version), link, from, tag)
    }
}

// Whether `other` allows every step that `way` does, maybe by a link with another number.
pub spec fn Arrangements.is_within(self, way: Way, wider: Arrangements, other: Way) -> Bool {
  every link: Version, from: TagId, to: TagId {
    if @crosses(way, link, from, to) {
      wider.crosses(other, link, from, to) or wider.has_step(other, from, to)
    }
  }
}

spec fn Arrangements.has_step(self, way: Way, from: TagId, to: TagId) -> Bool {
  any link: Version { @crosses(way, link, from, to) }
}

proof fn Arrangements.path_stays(
  self,
  way: Way,
  wider: Arrangements,
  other: Way,
  path: Path,
  start: TagId,
  end: TagId,
) {
  require @is_within(way, wider, other), @is_path(way, path, start, end)
  claim wider.reaches(other, start, end)

  if path is :step(earlier, from, link) {
    @path_stays(way, wider, other, earlier, start, from)
    prove every next: Version {
      if wider.crosses(other, next, from, end) { wider.reaches(other, start, end) }
    } by {
      wider.one_more_step(other, start, from, next, end)
    }
  }
}

pub proof fn Arrangements.reach_stays(self, way: Way, wider: Arrangements, other: Way) {
  require @is_within(way, wider, other)
  claim every start: TagId, end: TagId {
    if @reaches(way, start, end) { wider.reaches(other, start, end) }
  }

  prove every start: TagId, end: TagId, path: Path {
    if @is_path(way, path, start, end) { wider.reaches(other, start, end) }
  } by {
    @path_stays(way, wider, other, path, start, end)
  }
}

proof fn Arrangements.reaches_itself(self, way: Way, tag: TagId) {
  claim @reaches(way, tag, tag)

  prove @is_path(way, :empty, tag, tag)
}

proof fn Arrangements.one_more_step(
  self,
  way: Way,
  start: TagId,
  from: TagId,
  link: Version,
  to: TagId,
) {
  require @reaches(way, start, from), @crosses(way, link, from, to)
  claim @reaches(way, start, to)

  prove every path: Path {
    if @is_path(way, path, start, from) { @reaches(way, start, to) }
  } by {
    prove @is_path(way, :step(path, from, link), start, to)
  }
}

proof fn Arrangements.starts_are_reached(self, walk: Walk) {
  claim every start: TagId, version: Version {
    if walk.starts.has(start) { @reaches(walk.way(version), start, start) }
  } by {
    @reaches_itself(walk.way(version), start)
  }
}

proof fn Arrangements.link_leads_further(
  self,
  walk: Walk,
  version: Version,
  from: TagId,
  link: Version,
  to: TagId,
) {
  require @is_reached(walk, from, version), @crosses(walk.way(version), link, from, to)
  claim @is_reached(walk, to, version)

  way = walk.way(version)
  prove every start in walk.starts {
    if @reaches(way, start, from) { @reaches(way, start, to) }
  } by {
    @one_more_step(way, start, from, link, to)
  }
}

proof fn Arrangements.links_lead_further(self, walk: Walk, from: TagId) {
  claim every version: Version, link: Version, to: TagId {
    if @is_reached(walk, from, version) and @crosses(walk.way(version), link, from, to) {
      @is_reached(walk, to, version)
    }
  } by {
    @link_leads_further(walk, version, from, link, to)
  }
}

proof fn Arrangements.path_is_found(
  self,
  walk: Walk,
  found: Map<TagId, SpanSet>,
  version: Version,
  path: Path,
  start: TagId,
  end: TagId,
) {
  require every tag: TagId {
    if @is_due(walk, found, tag, version) { is_found(found, tag, version) }
  }

  require is_found(found, start, version), @is_path(walk.way(version), path, start, end)
  claim is_found(found, end, version)

  if path is :step(earlier, from, _) { @path_is_found(walk, found, version, earlier, start, from) }
}

proof fn Arrangements.walk_is_complete(
  self,
  walk: Walk,
  found: Map<TagId, SpanSet>,
  version: Version,
  end: TagId,
) {
  require every tag: TagId {
    if @is_due(walk, found, tag, version) { is_found(found, tag, version) }
  }

  require every start in walk.starts { Int.min_value() <= start <= Int.max_value() }
  require @is_reached(walk, end, version)
  claim is_found(found, end, version)

  way = walk.way(version)
  prove every start: TagId, path: Path {
    if walk.starts.has(start) and @is_path(way, path, start, end) { is_found(found, end, version) }
  } by {
    @path_is_found(walk, found, version, path, start, end)
  }
}

proof fn Arrangements.path_follows(
  self,
  way: Way,
  path: Path,
  start: TagId,
  middle: TagId,
  end: TagId,
) {
  require @reaches(way, start, middle), @is_path(way, path, middle, end)
  claim @reaches(way, start, end)

  if path is :step(earlier, from, link) {
    @path_follows(way, earlier, start, middle, from)
    @one_more_step(way, start, from, link, end)
  }
}

proof fn Arrangements.reach_is_transitive(self, way: Way, start: TagId, middle: TagId, end: TagId) {
  claim if @reaches(way, start, middle) and @reaches(way, middle, end) { @reaches(way, start, end) }

  prove every path: Path {
    if @reaches(way, start, middle) and @is_path(way, path, middle, end) {
      @reaches(way, start, end)
    }
  } by {
    @path_follows(way, path, start, middle, end)
  }
}

spec fn Direction.opposite(self) -> Direction {
  match self {
    :up => :down
    :down => :up
    :across => :across
  }
}

proof fn Arrangements.path_reverses(
  self,
  way: Way,
  back: Way,
  path: Path,
  start: TagId,
  end: TagId,
) {
  require back == Way { ..way, direction: way.direction.opposite() }
  require @is_path(way, path, start, end)
  claim @reaches(back, end, start)

  @reaches_itself(back, end)
  if path is :step(earlier, from, link) {
    @path_reverses(way, back, earlier, start, from)
    @one_more_step(back, end, end, link, from)
    @reach_is_transitive(back, end, from, start)
  }
}

pub proof fn Arrangements.down_mirrors_up(self, version: Version, seen_from: Version) {
  spec up = Way { version, seen_from, direction: :up }
  spec down = Way { version, seen_from, direction: :down }
  claim every lower: TagId, upper: TagId {
    @reaches(down, upper, lower) == @reaches(up, lower, upper)
  }

  prove every lower: TagId, upper: TagId, path: Path {
    if @is_path(down, path, upper, lower) { @reaches(up, lower, upper) }
  } by {
    @path_reverses(down, up, path, upper, lower)
  }

  prove every lower: TagId, upper: TagId, path: Path {
    if @is_path(up, path, lower, upper) { @reaches(down, upper, lower) }
  } by {
    @path_reverses(up, down, path, lower, upper)
  }
}

proof fn Arrangements.path_names_its_ends(self, way: Way, path: Path, start: TagId, end: TagId) {
  require @is_path(way, path, start, end)
  claim start == end or (@is_named(start) and @is_named(end))

  if path is :step(earlier, from, _) { @path_names_its_ends(way, earlier, start, from) }
}

// A tag that no decision has named is always a main tag, and no other is above or below it.
pub proof fn Arrangements.unnamed_tag_is_alone(self, tag: TagId) {
  claim every way: Way, other: TagId {
    if not @is_named(tag) {
      @reaches(way, tag, other) == (other == tag) and @reaches(way, other, tag) == (other == tag)
    }
  }

  claim every version: Int {
    if not @is_named(tag) { @is_main(version, tag) }
  }

  prove every way: Way { @reaches(way, tag, tag) } by { @reaches_itself(way, tag) }
  prove every way: Way, path: Path, start: TagId, end: TagId {
    if @is_path(way, path, start, end) { start == end or (@is_named(start) and @is_named(end)) }
  } by {
    @path_names_its_ends(way, path, start, end)
  }
}

pub proof fn Arrangements.under_is_transitive(self, version: Version, broad: TagId) {
  claim @is_under(version, broad, broad)
  claim every lower: TagId, upper: TagId {
    if (@is_under(version, lower, upper) or @is_directly_under(version, lower, upper))
        and @is_under(version, upper, broad) {
      @is_under(version, lower, broad)
    }
  }

  way = upward(version)
  @reaches_itself(way, broad)
  prove every lower: TagId, upper: TagId, link: Version {
    if @joins(version, link, lower, upper) { @is_under(version, lower, upper) }
  } by {
    @one_more_step(way, lower, lower, link, upper)
  }

  prove every lower: TagId, upper: TagId {
    if @is_under(version, lower, upper) and @is_under(version, upper, broad) {
      @is_under(version, lower, broad)
    }
  } by {
    @reach_is_transitive(way, lower, upper, broad)
  }
}

// Whether each tag that's directly under one of `found` is found too, or else is under `base`.
pub spec fn Arrangements.is_closed(self, version: Int, found: Set<TagId>, base: TagId) -> Bool {
  every lower: TagId, upper: TagId {
    if found.has(upper) and @is_directly_under(version, lower, upper) {
      found.has(lower) or @is_under(version, lower, base)
    }
  }
}

proof fn Arrangements.path_is_enclosed(
  self,
  version: Version,
  found: Set<TagId>,
  base: TagId,
  path: Path,
  start: TagId,
  end: TagId,
) {
  require @is_closed(version, found, base), @is_path(upward(version), path, start, end)
  require found.has(end) or @is_under(version, end, base)
  claim found.has(start) or @is_under(version, start, base)

  if path is :step(earlier, from, _) {
    @under_is_transitive(version, base)
    @path_is_enclosed(version, found, base, earlier, start, from)
  }
}

// A walk down from `broad` that stops at the tags under `base` misses no others.
pub proof fn Arrangements.closed_walk_is_complete(
  self,
  version: Version,
  found: Set<TagId>,
  base: TagId,
  broad: TagId,
) {
  require @is_closed(version, found, base), found.has(broad) or @is_under(version, broad, base)
  claim every tag: TagId {
    if @is_under(version, tag, broad) { found.has(tag) or @is_under(version, tag, base) }
  }

  prove every tag: TagId, path: Path {
    if @is_path(upward(version), path, tag, broad) {
      found.has(tag) or @is_under(version, tag, base)
    }
  } by {
    @path_is_enclosed(version, found, base, path, tag, broad)
  }
}
