// Decisions that were made while the server's clock was ahead, and the warning about them.
import random
import time
import server/scenarios { day, kill, move_clock, start, wait }
import ../main { with_server }
import ../model { Growth }
import ./helpers/random_picks { few_tags, one_of_few }
import ./helpers/reports {
  counts, decision_dates, decisions_ahead, growth_of, report, stories_under, trending,
}
import ./helpers/requests { archive, decide, decision, publish }
import ./helpers/times { noon_on }

with scenarios

// The `decisions_ahead` of each kind of report, all of which have to agree.
fn reported_ahead(tag: Str) -> Int? {
  found = decisions_ahead(archive().get("/trending"))
  for reply in [
    counts(tag),
    counts(tag, "arrangement=0"),
    report("/trend", tag),
    report("/growth", tag),
  ] {
    expect decisions_ahead(reply) == found
  }

  found
}

test "reports say that decisions are dated ahead, until the clock has passed them" {
  with_server(() => {
    move_clock(365 * day)
    expect decision("nest", "Fluff", "Moods").send().body == `{"arrangement":1}`
    move_clock(-365 * day)
    expect decision("nest", "Kirk/Spock", "Star Trek").send().body
      == `{"arrangement":2,"decisions_ahead":2}`
    for story in ["s1", "s2"] { publish(story, ["Kirk/Spock"]) }
    expect stories_under("Star Trek") == 2 and growth_of("Star Trek") == Growth {}
    expect reported_ahead("Star Trek") == 2

    kill()
    start([])
    expect reported_ahead("Star Trek") == 2
    move_clock(365 * day)
    expect reported_ahead("Star Trek") is none
  })
}

test "a decision that's less than a minute ahead isn't reported" {
  with_server(() => {
    decide("nest", "a", "b")
    move_clock(-30s)
    expect reported_ahead("a") is none
    move_clock(-1h)
    expect reported_ahead("a") == 1
  })
}

test "a decision's reply goes by the same clock as the reports, and a retry gets the first reply" {
  with_server(() => {
    move_clock(90s)
    decide("nest", "a", "b")
    move_clock(-90s)
    decide("nest", "b", "c")
    move_clock(50s)
    expect decisions_ahead(decision("nest", "c", "d").send()) is none

    // The store's clock stands still through this step.
    move_clock(-50s)
    unnesting = decision("unnest", "a", "b").with_key("key")
    first = unnesting.send()
    expect decisions_ahead(first) == 4 and reported_ahead("a") == 4
    wait(2m)
    expect unnesting.send().body == first.body and reported_ahead("a") is none
  })
}

test "decisions keep their wrong date after the clock has caught up" {
  with_server(() => {
    move_clock(3 * day)
    decide("nest", "a", "broad")
    move_clock(-3 * day)
    publish("undated", ["a"])
    publish("dated", ["a"], Clock.now())
    expect trending() == [("a", 2, 0), ("broad", 1, 0)]

    move_clock(4 * day)
    expect reported_ahead("broad") is none
      and growth_of("broad") == Growth { new: 1, reorganization: 1, after: 2 }
    expect stories_under("broad", "arrangement=2027-03-03") == 0
    expect growth_of("broad", :stories, "to=2027-03-03").after == 0
    expect growth_of("broad", :stories, "from=2027-03-04&to=2027-03-04")
      == Growth { reorganization: 2, after: 2 }
  })
}

// No two of the clock's settings are within seconds of a minute apart, so it doesn't matter how
// long a request takes.
test "however the clock jumps, no report leaves out a decision in silence" (seed: u64) {
  set_time_limit(120s)
  with_server(() => {
    var rng = random.new(seed)
    for tag in few_tags { publish(tag, [tag], noon_on("2020-01-01")) }
    base = Clock.now() + 1m
    offsets = [0s, 28s, 56s, 63s, 91s, 119s, 126s, 1h, day, 365 * day]
    for step in 0..20 {
      if step == 12 { start([]) }
      now = base + offsets[rng.below(if step < 8 { 7 } else { offsets.size })]
      move_clock(now - Clock.now())
      action = ["merge", "separate", "nest", "unnest"][rng.below(4)]
      decided = decision(action, one_of_few(edit rng), one_of_few(edit rng)).send()
      ahead = decision_dates().count(at => at - now > 1m)
      expected: Int? = if ahead == 0 { none } else { ahead }
      tag = one_of_few(edit rng)
      expect reported_ahead(tag) == expected
      if decided.status() == 201 { expect decisions_ahead(decided) == expected }

      // With no warning, the reports that go by date agree with today's counts.
      if decisions_ahead(counts(tag)) is none {
        growth = growth_of(tag)
        expect growth.after == stories_under(tag) and growth.restored == 0 and growth.removed == 0
        by_date = counts(tag, "arrangement={time.date(now)}")
        expect by_date.body == counts(tag).body
      }
    }
  })
}
