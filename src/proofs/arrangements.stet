// Why a walk finds exactly the tags that a path leads to, and how paths are joined and reversed.
part of arrangements

spec fn Arrangements.is_reached(self, way: Way, starts: [TagId], tag: TagId) -> Bool {
  any start in starts { @reaches(way, start, tag) }
}

// Each tag in `since` has a path whose links are no newer than it says.
spec fn Arrangements.are_reached(
  self,
  version: Version,
  direction: Direction,
  starts: [TagId],
  since: Map<TagId, Version>,
) -> Bool {
  every tag: TagId {
    if since.get(tag) is some(newest) {
      newest >= 0 and @is_reached(Way { version, newest, direction }, starts, tag)
    }
  }
}

// No link from `tag` gives a neighbor an older path than the one in `since`.
spec fn Arrangements.is_spread(
  self,
  version: Version,
  direction: Direction,
  since: Map<TagId, Version>,
  tag: TagId,
  tag_since: Version,
) -> Bool {
  every link: Version, to: TagId {
    if @crosses(Way { version, newest: version, direction }, link, tag, to) {
      since.get(to) is some(known) and known <= max(tag_since, link)
    }
  }
}

// Whether `other` allows every step that `way` does.
spec fn Arrangements.is_within(self, way: Way, wider: Arrangements, other: Way) -> Bool {
  every link: Version, from: TagId, to: TagId {
    if @crosses(way, link, from, to) { wider.crosses(other, link, from, to) }
  }
}

proof fn Arrangements.path_stays(
  self,
  way: Way,
  wider: Arrangements,
  other: Way,
  path: Path,
  start: TagId,
  end: TagId,
) {
  require @is_within(way, wider, other), @is_path(way, path, start, end)
  claim wider.is_path(other, path, start, end)

  if path is :step(earlier, from, _) { @path_stays(way, wider, other, earlier, start, from) }
}

proof fn Arrangements.reach_stays(self, way: Way, wider: Arrangements, other: Way) {
  require @is_within(way, wider, other)
  claim every start: TagId, end: TagId {
    if @reaches(way, start, end) { wider.reaches(other, start, end) }
  }

  prove every start: TagId, end: TagId, path: Path {
    if @is_path(way, path, start, end) { wider.is_path(other, path, start, end) }
  } by {
    @path_stays(way, wider, other, path, start, end)
  }
}

proof fn Arrangements.reaches_itself(self, way: Way, tag: TagId) {
  claim @reaches(way, tag, tag)

  prove @is_path(way, :empty, tag, tag)
}

proof fn Arrangements.one_more_step(
  self,
  way: Way,
  start: TagId,
  from: TagId,
  link: Version,
  to: TagId,
) {
  require @reaches(way, start, from), @crosses(way, link, from, to)
  claim @reaches(way, start, to)

  prove every path: Path {
    if @is_path(way, path, start, from) { @reaches(way, start, to) }
  } by {
    prove @is_path(way, :step(path, from, link), start, to)
  }
}

proof fn Arrangements.reaches_further(
  self,
  version: Version,
  direction: Direction,
  starts: [TagId],
  tag: TagId,
  newest: Version,
  link: Version,
  to: TagId,
) {
  require @is_reached(Way { version, newest, direction }, starts, tag)
  require @crosses(Way { version, newest: version, direction }, link, tag, to)
  claim @is_reached(Way { version, newest: max(newest, link), direction }, starts, to)

  wider = Way { version, newest: max(newest, link), direction }
  @reach_stays(Way { version, newest, direction }, self, wider)
  prove every start in starts {
    if @reaches(wider, start, tag) { @reaches(wider, start, to) }
  } by {
    @one_more_step(wider, start, tag, link, to)
  }
}

proof fn Arrangements.path_is_found(
  self,
  version: Version,
  newest: Version,
  direction: Direction,
  since: Map<TagId, Version>,
  path: Path,
  start: TagId,
  end: TagId,
) {
  require newest >= 0, since.get(start) == some(0)
  require every tag: TagId {
    if since.has(tag) { @is_spread(version, direction, since, tag, since[tag]) }
  }

  require @is_path(Way { version, newest, direction }, path, start, end)
  claim since.get(end) is some(known) and known <= newest

  if path is :step(earlier, from, link) {
    @path_is_found(version, newest, direction, since, earlier, start, from)
  }
}

proof fn Arrangements.walk_is_exact(
  self,
  version: Version,
  direction: Direction,
  starts: [TagId],
  since: Map<TagId, Version>,
) {
  require every start in starts { since.get(start) == some(0) }
  require @are_reached(version, direction, starts, since)
  require every tag: TagId {
    if since.has(tag) { @is_spread(version, direction, since, tag, since[tag]) }
  }

  claim every tag: TagId, newest: Version {
    if newest >= 0 {
      (since.get(tag) is some(known) and known <= newest)
        == @is_reached(Way { version, newest, direction }, starts, tag)
    }
  }

  prove every tag: TagId, newest: Version {
    if since.has(tag) and since[tag] <= newest {
      @is_reached(Way { version, newest, direction }, starts, tag)
    }
  } by {
    @reach_stays(Way { version, newest: since[tag], direction }, self, Way {
      version,
      newest,
      direction,
    })
  }

  prove every tag: TagId, newest: Version, start: TagId, path: Path {
    if newest >= 0
        and starts.has(start)
        and @is_path(Way { version, newest, direction }, path, start, tag) {
      since.get(tag) is some(known) and known <= newest
    }
  } by {
    @path_is_found(version, newest, direction, since, path, start, tag)
  }
}

proof fn Arrangements.path_follows(
  self,
  way: Way,
  path: Path,
  start: TagId,
  middle: TagId,
  end: TagId,
) {
  require @reaches(way, start, middle), @is_path(way, path, middle, end)
  claim @reaches(way, start, end)

  if path is :step(earlier, from, link) {
    @path_follows(way, earlier, start, middle, from)
    @one_more_step(way, start, from, link, end)
  }
}

proof fn Arrangements.reach_is_transitive(self, way: Way, start: TagId, middle: TagId, end: TagId) {
  claim if @reaches(way, start, middle) and @reaches(way, middle, end) { @reaches(way, start, end) }

  prove every path: Path {
    if @reaches(way, start, middle) and @is_path(way, path, middle, end) {
      @reaches(way, start, end)
    }
  } by {
    @path_follows(way, path, start, middle, end)
  }
}

proof fn Arrangements.path_reverses(
  self,
  way: Way,
  back: Way,
  path: Path,
  start: TagId,
  end: TagId,
) {
  require back == Way { ..way, direction: back.direction }, back.direction != way.direction
  require @is_path(way, path, start, end)
  claim @reaches(back, end, start)

  @reaches_itself(back, end)
  if path is :step(earlier, from, link) {
    @path_reverses(way, back, earlier, start, from)
    @one_more_step(back, end, end, link, from)
    @reach_is_transitive(back, end, from, start)
  }
}

pub proof fn Arrangements.down_mirrors_up(self, version: Version, newest: Version) {
  spec up = Way { version, newest, direction: :up }
  spec down = Way { version, newest, direction: :down }
  claim every lower: TagId, upper: TagId {
    @reaches(down, upper, lower) == @reaches(up, lower, upper)
  }

  prove every lower: TagId, upper: TagId, path: Path {
    if @is_path(down, path, upper, lower) { @reaches(up, lower, upper) }
  } by {
    @path_reverses(down, up, path, upper, lower)
  }

  prove every lower: TagId, upper: TagId, path: Path {
    if @is_path(up, path, lower, upper) { @reaches(down, upper, lower) }
  } by {
    @path_reverses(up, down, path, lower, upper)
  }
}
