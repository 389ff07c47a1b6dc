// A value that's replaced from time to time, such as a story's tags.

// The changes are in the order of their times.
pub data Timeline<T> { first: T, changes: List<(Moment, T)> }

// The value just before `moment`, so a change at that very moment hasn't happened yet.
pub fn Timeline.before(self, moment: Moment) -> read T {
  done = @changes.partition_point(change => change.0 < moment)
  if done == 0 { @first } else { @changes[done - 1].1 }
}

pub fn Timeline.latest(self) -> read T {
  if @changes.is_empty() { @first } else { @changes[@changes.size - 1].1 }
}

pub fn Timeline.map<T, U>(self, f: fn(T) -> U) -> Timeline<U> {
  Timeline { first: f(@first), changes: @changes.map(change => (change.0, f(change.1))) }
}

test "a change counts only after its moment" {
  start = Moment.epoch()
  timeline = Timeline { first: 1, changes: [(start + 1h, 2), (start + 2h, 3)] }
  expect [0h, 1h, 61m, 2h, 3h].map(passed => copy timeline.before(start + passed))
    == [1, 1, 2, 2, 3]
}
