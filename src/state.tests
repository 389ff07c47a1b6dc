// Each test breaks a rule in `State.rules` on purpose, so that it's noticed if the rule is weakened
// or removed.

const now = Moment.epoch()

fn is_allowed(before: State, after: State) -> Bool {
  var tx = saved_state.fake_tx("", now)
  saved_state.run_rules(before, after, edit tx)
  tx.broken_rule is none
}

// Returns a state in which one story has one tag, and maybe thanks.
fn with_story(tag: Str, is_thanked: Bool) -> State {
  var state = State {}
  state.library.publish("s1", [state.tags.find_or_add(tag)], none, now, 0)
  if is_thanked { _ = state.library.thank("s1", "ann", none, now, 0) }
  state
}

test "no tag is renamed, and no story or thanks is lost" {
  before = with_story("a", is_thanked: true)
  expect is_allowed(State {}, before)
  expect not is_allowed(before, with_story("b", is_thanked: true))
  expect not is_allowed(before, with_story("a", is_thanked: false))
  expect not is_allowed(with_story("a", is_thanked: false), State { tags: before.tags })
}

test "no tag with nothing to see is added, though one may be there already" {
  unseen = State { tags: tags.holding("\u{200b}") }
  expect not is_allowed(State {}, unseen)
  var after = copy unseen
  _ = after.tags.find_or_add("a")
  expect is_allowed(unseen, after)
}

// Returns a state in which one story was retagged at each of these hours.
fn with_retaggings(hours: [Int]) -> State {
  var state = with_story("a", is_thanked: false)
  for hour in hours { state.library.retag("s1", [], now + 1h * hour, now + 24h) }
  state
}

test "no retagging is lost or moved, even if a later one decides the story's tags" {
  before = with_retaggings([1, 3])
  expect is_allowed(before, with_retaggings([1, 3, 2]))
  expect is_allowed(before, with_retaggings([1, 3, 4]))
  expect not is_allowed(before, with_retaggings([1]))
  expect not is_allowed(before, with_retaggings([3]))
  expect not is_allowed(before, with_retaggings([2, 3]))
}

test "a change may replace one retagging, and no more" {
  before = with_retaggings([1, 2, 3])
  var after = copy before
  after.library.retag("s1", [1], now + 1h, now + 24h)
  expect is_allowed(before, after)
  after.library.retag("s1", [1], now + 2h, now + 24h)
  expect not is_allowed(before, after)
}

// Returns a state in which one story was removed at each of these hours.
fn with_removals(hours: [Int]) -> State {
  var state = with_story("a", is_thanked: false)
  for hour in hours {
    state.library.set_removed("s1", true, now + 1h * hour, now + 24h)
  }

  state
}

test "no removal is lost or moved, and a change may replace just one" {
  before = with_removals([1, 3])
  expect is_allowed(before, with_removals([1, 3, 2]))
  expect not is_allowed(before, with_removals([3]))
  expect not is_allowed(before, with_removals([2, 3]))

  var after = copy before
  after.library.set_removed("s1", false, now + 1h, now + 24h)
  expect is_allowed(before, after)
  after.library.set_removed("s1", false, now + 3h, now + 24h)
  expect not is_allowed(before, after)
}

fn with_decisions(actions: [arrangements.LinkAction]) -> State {
  var state = State {}
  for action in actions {
    _ = state.arrangements.decide(:link(action, 1, 2), "vera", now)
  }

  state
}

test "a decision can be undone, but not removed, replaced or revived" {
  merged = with_decisions([:merge])
  separated = with_decisions([:merge, :separate])
  expect is_allowed(merged, separated)
  expect not is_allowed(merged, State {}) and not is_allowed(merged, with_decisions([:nest]))
  expect not is_allowed(separated, merged)
}
