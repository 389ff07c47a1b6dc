// Why what's true of the dry run is true of the real merge.
part of preview

proof fn holds_for_the_same_paths(
  changes: [Change],
  library: Library,
  today: Arrangements,
  merged: Arrangements,
  real: Arrangements,
) {
  require are_all(changes, library, today, merged)
  require every own: TagId, broad: TagId {
    merged.is_under(merged.latest(), own, broad) == real.is_under(real.latest(), own, broad)
  }

  claim are_all(changes, library, today, real)

  prove every tag: TagId {
    totals(library, merged, merged.latest(), tag) == totals(library, real, real.latest(), tag)
  } by {
    counts.same_tags_same_totals(library, merged, real, tag)
  }
}
