// When a post happens, with a date or without one, and which tags that gives it to.
import server/scenarios { day, kill, move_clock, start, wait }
import ../main { with_older_data, with_server }
import ../model { Growth }
import ./helpers/reports {
  Measure, both_counts, counts, decision_dates, growth_of, stories_under, trending, trending_tags,
}
import ./helpers/requests {
  Marked, archive, clear, decide, mark, publication, publish, refusal, remove, restore, retag,
  retagging, thank, thanks, vera,
}
import ./helpers/times { days_ago, noon_on, start_of }

with scenarios

// Posts with a date

test "a publication may be dated in the past, but not in the future" {
  with_server(() => {
    future = publication("s1", ["a"], start_of("2027-03-01") + 10h)
    expect refusal(future.send()) == "400 in_the_future"
    publish("s1", ["a"], start_of("2009-11-14") + 10h)
  })
}

test "thanks need a story that was published by then" {
  with_server(() => {
    expect refusal(thanks("s1", "ann").send()) == "404 unknown_story"
    publish("s1", ["a"])
    early = thanks("s1", "ann", start_of("2027-02-28"))
    expect refusal(early.send()) == "409 before_publication"
    late = thanks("s1", "ann", start_of("2027-03-02"))
    expect refusal(late.send()) == "400 in_the_future"
    expect thanks("s1", "ann").sent_by(vera()).send().status() == 403
    expect counts("a").int_at("thanks") == 0
  })
}

test "a repeated thanks keeps the time that was posted first, even if it's dated earlier" {
  with_server(() => {
    publish("1", ["Fluff"], Clock.now() - 20 * day)
    thank("1", "ann")
    expect thanks("1", "ann", Clock.now() - 10 * day).send().body == `{"counted":false}`
    expect trending("by=thanks") == [("Fluff", 1, 0)]
  })
}

test "the latest retagging decides, in whatever order they arrive" {
  with_server(() => {
    expect refusal(retagging("s1", [], noon_on("2027-02-01")).send()) == "404 unknown_story"
    publish("s1", ["first"], noon_on("2027-02-01"))
    expect refusal(retagging("s1", [], noon_on("2027-01-31")).send()) == "409 before_publication"
    retag("s1", ["third"], noon_on("2027-02-03"))
    retag("s1", ["second"], noon_on("2027-02-02"))
    expect ["first", "second", "third"].map(tag => stories_under(tag)) == [0, 0, 1]

    retag("s1", ["tied"], noon_on("2027-02-03"))
    expect stories_under("third") == 0 and stories_under("tied") == 1
  })
}

test "the latest removal or restoration decides, in whatever order they arrive" {
  with_server(() => {
    publish("1", ["Fluff"], noon_on(days_ago(20)))
    restored = Clock.now() - 2 * day
    restore("1", restored)
    remove("1", Clock.now() - 10 * day)
    decide("nest", "Fluff", "Moods")
    expect stories_under("Fluff") == 1

    remove("1", restored)
    expect stories_under("Fluff") == 0
    restore("1", restored)
    expect stories_under("Fluff") == 1
  })
}

test "an event that's dated at the very moment of a decision or a retagging comes before it" {
  with_server(() => {
    publish("s1", ["a"], noon_on("2027-02-27"))
    decide("nest", "a", "broad")
    decided = decision_dates()[0]
    retag("s1", ["a", "b"], decided)
    thank("s1", "ann", decided)
    expect trending("by=thanks") == [("a", 1, 0)]
  })
}

// Posts with no date

test "a retagging still takes effect after the clock is set back" {
  with_server(() => {
    publish("s1", ["a"])
    move_clock(-1h)
    retag("s1", ["b"])
    expect stories_under("a") == 0 and stories_under("b") == 1
  })
}

// The store's clock stands still through a step back of up to a minute, and follows a larger one.
// So with the small step, every request here has the same millisecond.
test "undated thanks and retaggings keep their order, even if the clock stops or goes back" {
  with_server(() => {
    step_back = each(0s, 10s, 1h)
    publish("s1", ["a"])
    wait(5h)
    for tag in ["b", "c"] {
      thank("s1", "before {tag}")
      move_clock(-step_back)
      retag("s1", [tag])
      thank("s1", "after {tag}")
    }

    retag("s1", ["a", "b", "c", "d"])
    for (tag, new) in [("a", 1), ("b", 2), ("c", 1), ("d", 0)] {
      expect growth_of(tag, :thanks) == Growth { new, reorganization: 4 - new, after: 4 }
    }

    expect trending("by=thanks") == [("b", 2, 0), ("a", 1, 0), ("c", 1, 0)]
  })
}

test "an undated event follows one that was posted earlier and dated ahead" {
  with_server(() => {
    publish("s1", ["a"])
    retagged = Clock.now() + 20s
    retag("s1", ["b"], retagged)
    thank("s1", "ann")
    thanked = Clock.now() + 40s
    thank("s1", "bo", thanked)
    retag("s1", ["a", "b", "c"])
    expect trending("by=thanks") == [("b", 2, 0)]

    // The undated retagging is after the dated one, so one with that date doesn't replace it.
    retag("s1", ["b"], retagged)
    expect stories_under("c") == 1

    // It didn't wait for the date of the thanks.
    retag("s1", ["d"], thanked)
    expect stories_under("c") == 0 and stories_under("d") == 1
  })
}

test "an undated removal or restoration follows the others, even if the clock stops or goes back" {
  with_server(() => {
    step_back = each(0s, 10s, 1h)
    publish("1", ["a"])
    ahead = Clock.now() + 30s
    restore("1", ahead)
    for _ in 0..2 {
      move_clock(-step_back)
      remove("1")
      expect stories_under("a") == 0
      restore("1")
      expect stories_under("a") == 1
    }

    wait(3h)
    remove("1", ahead)
    expect stories_under("a") == 1
  })
}

test "an undated retagging follows thanks that are marked, since the mark may be cleared" {
  with_server(() => {
    (marked, id) = each((Marked.story, "1"), (Marked.reader, "bot"))
    publish("1", ["a"])
    mark(marked, id)
    thank("1", "bot", Clock.now() + 40s)
    retag("1", ["a", "b"])
    clear(marked, id)
    expect trending("by=thanks") == [("a", 1, 0)]
  })
}

// Posts that are dated ahead

test "the archive's clock may be up to a minute ahead" {
  with_server(() => {
    publish("s1", ["a"], Clock.now() + 59s)
    thank("s1", "ann")
    retag("s1", ["b"])
    expect counts("b").int_at("thanks") == 1
  })
}

test "a story that's dated ahead, into the next day, is had by the tags over it when it was posted" {
  with_server(() => {
    decide("nest", "A", "P")
    midnight = start_of("2027-03-02")
    wait(midnight - 30s - Clock.now())
    publish("s1", ["A"], midnight + 10s)
    for (action, target) in [("unnest", "P"), ("nest", "Q"), ("nest", "P")] {
      decide(action, "A", target)
    }

    wait(1h)
    expect ["P", "Q"].map(tag => growth_of(tag, :stories, "from=2027-03-02").new) == [1, 0]
    expect trending("from=2027-03-02") == [("A", 1, 0), ("P", 1, 0)]
  })
}

test "a thanks that's dated ahead stays with the tags that had it when it was posted" {
  with_server(() => {
    decide("nest", "Kirk/Spock", "Star Trek")
    publish("1", ["Kirk/Spock"])
    thank("1", "ann", Clock.now() + 30s)
    decide("nest", "Spock/McCoy", "Star Trek")
    retag("1", ["Spock/McCoy"], Clock.now() + 10s)
    for _ in 0..2 {
      expect growth_of("Star Trek", :thanks) == Growth { new: 1, after: 1 }
      expect growth_of("Spock/McCoy", :thanks) == Growth { reorganization: 1, after: 1 }
      expect trending_tags("by=thanks") == ["Star Trek"]
      kill()
      start([])
    }
  })
}

test "an undated retagging doesn't wait for the date of a thanks" {
  with_server(() => {
    publish("1", ["Angst"])
    thank("1", "ann", Clock.now() + 50s)
    retag("1", ["Fluff"])
    wait(2s)
    retag("1", ["Humor"], Clock.now())
    expect both_counts("Humor") == (1, 1) and both_counts("Fluff") == (0, 0)
    for measure in Measure.all {
      expect growth_of("Humor", measure) == Growth { reorganization: 1, after: 1 }
    }
  })
}

test "a retagging goes by its date if it was posted before a thanks, or is dated before that" {
  with_server(() => {
    for story in ["1", "2"] { publish(story, ["Angst"], Clock.now() - 1h) }

    retag("1", ["Fluff"], Clock.now() + 20s)
    for story in ["1", "2"] { thank(story, "ann", Clock.now() + 30s) }
    retag("2", ["Fluff"], Clock.now() - 1m)
    expect growth_of("Fluff", :thanks) == Growth { new: 2, after: 2 }

    // The first thanks is judged a microsecond after its retagging, which has to be saved exactly.
    kill()
    start([])
    expect growth_of("Fluff", :thanks) == Growth { new: 2, after: 2 }
  })
}

test "a retagging that replaces another takes its place before a thanks that followed it" {
  with_server(() => {
    publish("1", ["Angst"])
    retagged = Clock.now() + 20s
    retag("1", ["Fluff"], retagged)
    thank("1", "ann", Clock.now() + 30s)
    retag("1", ["Humor"], retagged)
    expect both_counts("Fluff") == (0, 0)
    expect growth_of("Humor") == Growth { reorganization: 1, after: 1 }
    expect growth_of("Humor", :thanks) == Growth { new: 1, after: 1 }
  })
}

test "a retagging with the publication's own date doesn't get in before an undated thanks" {
  with_server(() => {
    published = Clock.now() + 30s
    publish("1", ["Angst"], published)
    thank("1", "ann")
    retag("1", ["Angst", "Fluff"], published)
    for measure in Measure.all {
      expect growth_of("Angst", measure) == Growth { new: 1, after: 1 }
      expect growth_of("Fluff", measure) == Growth { reorganization: 1, after: 1 }
    }
  })
}

test "a thanks that's dated into the next day keeps that date, and the tags that had it" {
  with_server(() => {
    publish("1", ["a"])
    midnight = start_of("2027-03-02")
    wait(midnight - 30s - Clock.now())
    thank("1", "ann", midnight + 10s)
    retag("1", ["a", "b"])
    wait(1h)
    expect growth_of("b", :stories, "to=2027-03-01") == Growth { reorganization: 1, after: 1 }
    expect growth_of("a", :thanks, "to=2027-03-01") == Growth {}
    expect growth_of("a", :thanks, "from=2027-03-02") == Growth { new: 1, after: 1 }
    expect archive().get("/trend?tag=a&from=2027-03-02").int_at("days.0.thanks") == 1
    expect trending("by=thanks&from=2027-03-02") == [("a", 1, 0)]
  })
}

test "a thanks that an earlier release saved still goes by its date" {
  with_older_data(() => {
    expect trending("by=thanks&from=2027-01-01") == [("Angst", 1, 0), ("Humor", 1, 0)]
  })
}
