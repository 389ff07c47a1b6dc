// Which tags a merge puts under which, as its preview relies on.
part of arrangements

// A tag that's above one of the two gains all that's under the other, and nothing else.
pub proof fn Arrangements.merge_joins_both(
  self,
  earlier: Arrangements,
  tag: TagId,
  target: TagId,
  broad: TagId,
) {
  spec version = earlier.latest()

  require @adds_link(earlier, :merge, tag, target), earlier.is_valid()

  claim every own: TagId {
    @is_under(@latest(), own, broad) == earlier.would_be_under(:merge, tag, target, own, broad)
  }

  earlier.reach_stays(upward(version), self, upward(@latest()))
  prove every own: TagId, path: Path {
    if @is_path(upward(@latest()), path, own, broad) {
      earlier.would_be_under(:merge, tag, target, own, broad)
    }
  } by {
    @path_with_link(earlier, :merge, tag, target, path, own, broad)
  }

  prove @joins(@latest(), @latest(), tag, target) and @joins(@latest(), @latest(), target, tag)
  @under_is_transitive(@latest(), broad)
}

// It doesn't matter who made a merge, or when.
pub proof fn Arrangements.same_link_same_paths(
  self,
  other: Arrangements,
  earlier: Arrangements,
  tag: TagId,
  target: TagId,
) {
  require @adds_link(earlier, :merge, tag, target), other.adds_link(earlier, :merge, tag, target)
  claim every own: TagId, broad: TagId {
    @is_under(@latest(), own, broad) == other.is_under(@latest(), own, broad)
  }

  @reach_stays(upward(@latest()), other, upward(@latest()))
  other.reach_stays(upward(@latest()), self, upward(@latest()))
}
