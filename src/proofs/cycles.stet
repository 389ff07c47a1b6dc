// Why no decision that's accepted makes a tag its own ancestor.
part of arrangements

spec fn upward(version: Int) -> Way { Way { version, seen_from: version, direction: :up } }

// Whether the latest arrangement has no link that `earlier`'s latest lacks, apart from this one.
spec fn Arrangements.adds_only(
  self,
  earlier: Arrangements,
  action: Action,
  tag: TagId,
  target: TagId,
) -> Bool {
  every link: Version, lower: TagId, upper: TagId {
    if @joins(@latest(), link, lower, upper) {
      if link == @latest() {
        is_link(action, tag, target, lower, upper) and @decisions.row(link)?.action == action
      } else {
        earlier.joins(earlier.latest(), link, lower, upper)
          and @decisions.row(link)?.action == earlier.decisions.row(link)?.action
      }
    }
  }
}

// Whether `start` would be under `end` if this link were added.
pub spec fn Arrangements.would_be_under(
  self,
  action: Action,
  tag: TagId,
  target: TagId,
  start: TagId,
  end: TagId,
) -> Bool {
  version = @latest()
  @is_under(version, start, end)
    or ((action is :merge | :nest)
      and @is_under(version, start, tag)
      and @is_under(version, target, end))
    or (action is :merge and @is_under(version, start, target) and @is_under(version, tag, end))
}

proof fn Arrangements.path_with_link(
  self,
  earlier: Arrangements,
  action: Action,
  tag: TagId,
  target: TagId,
  path: Path,
  start: TagId,
  end: TagId,
) {
  require @adds_only(earlier, action, tag, target) or @adds_link(earlier, action, tag, target)
  require @is_path(upward(@latest()), path, start, end)
  claim earlier.would_be_under(action, tag, target, start, end)

  way = upward(earlier.latest())
  earlier.reaches_itself(way, end)
  if path is :step(rest, from, link) {
    @path_with_link(earlier, action, tag, target, rest, start, from)
    if link != @latest() {
      earlier.one_more_step(way, from, from, link, end)
      earlier.reach_is_transitive(way, start, from, end)
    }
  }
}

spec fn Arrangements.is_harmless(self, action: Action, tag: TagId, target: TagId) -> Bool {
  (if action is :merge | :nest { not @is_under(@latest(), target, tag) })
    and (if action is :merge { not @is_under(@latest(), tag, target) })
}

// A cycle through the new link would be made of earlier paths, which join up into one that the
// decision would have been refused for.
proof fn Arrangements.nesting_stays_open(
  self,
  earlier: Arrangements,
  action: Action,
  tag: TagId,
  target: TagId,
  link: Version,
  lower: TagId,
  upper: TagId,
  path: Path,
) {
  require earlier.has_no_cycle(earlier.latest()), earlier.is_harmless(action, tag, target)
  require @adds_only(earlier, action, tag, target)
  require @joins(@latest(), link, lower, upper), @decisions.row(link)?.action == :nest
  claim not @is_path(upward(@latest()), path, upper, lower)

  way = upward(earlier.latest())
  if @is_path(upward(@latest()), path, upper, lower) {
    @path_with_link(earlier, action, tag, target, path, upper, lower)
    if link != @latest() {
      earlier.reaches_itself(way, lower)
      earlier.one_more_step(way, lower, lower, link, upper)
      earlier.reach_is_transitive(way, lower, upper, tag)
      earlier.reach_is_transitive(way, target, lower, tag)
      earlier.reach_is_transitive(way, lower, upper, target)
      earlier.reach_is_transitive(way, tag, lower, target)
    }
  }
}

proof fn Arrangements.stays_valid(
  self,
  earlier: Arrangements,
  action: Action,
  tag: TagId,
  target: TagId,
) {
  require earlier.is_valid(), @is_numbered(), @merges_only_main_tags()
  require @latest() == earlier.latest() + 1
  require earlier.is_harmless(action, tag, target), @adds_only(earlier, action, tag, target)
  require every version: Version, link: Version, lower: TagId, upper: TagId {
    if version < @latest() and @joins(version, link, lower, upper) {
      earlier.joins(version, link, lower, upper)
        and @decisions.row(link)?.action == earlier.decisions.row(link)?.action
    }
  }

  claim @is_valid()

  prove every version: Version {
    if version < @latest() { @has_no_cycle(version) }
  } by {
    @reach_stays(upward(version), earlier, upward(version))
  }

  prove every link: Version, lower: TagId, upper: TagId, path: Path {
    if @joins(@latest(), link, lower, upper) and @decisions.row(link)?.action == :nest {
      not @is_path(upward(@latest()), path, upper, lower)
    }
  } by {
    @nesting_stays_open(earlier, action, tag, target, link, lower, upper, path)
  }

  prove @has_no_cycle(@latest())
}
