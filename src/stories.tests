// `thanks_between` checks the store's order as it reads, which must hold for any readers' names.
test "thanks with the same time are each found once" (readers: List<ArchiveId>) {
  var library = Library.new()
  now = Moment.epoch()
  all = readers + ["a", "a\u{0}", "a\u{0}b", "a\u{1}", "ab", "B", "é", "\u{ffff}", "🚀"]
  for number in 1..=11 {
    library.publish("s{number}", [], now, now, 0)
    for reader in all { _ = library.thank("s{number}", reader, now, now, 0) }
  }

  found = library.events_between(:thanks, now, now + 1ms)
  expect found.values().map(events => events.size) == List.filled(11, Set.of(all).size)
}
