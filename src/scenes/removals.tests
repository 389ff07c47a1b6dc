// Stories that are taken down and put back. dating.tests has the order of those posts.
import tasks
import server/scenarios { day, kill, power_loss, start }
import ../main { with_server }
import ../model { Growth }
import ./helpers/reports { both_counts, growth_of, stories_under, trending }
import ./helpers/requests {
  archive, clear, decide, marking, publication, publish, refusal, removal, removal_or_restoration,
  remove, restoration, restore, retag, retagging, thank, thanks, unknown_field, vera,
}
import ./helpers/times { days_ago, noon_on, start_of }

with scenarios

// Stories 1 and 2 are ten days old, 1 was thanked nine days ago, and 3 is new.
fn write_fluff() {
  for story in ["1", "2"] { publish(story, ["Fluff"], noon_on(days_ago(10))) }

  thank("1", "ann", Clock.now() - 9 * day)
  publish("3", ["Fluff"])
}

test "a removed story is in no count or trend, and comes back with what was posted meanwhile" {
  with_server(() => {
    write_fluff()
    remove("1")
    expect both_counts("Fluff") == (2, 0) and both_counts("Fluff", "arrangement=0") == (2, 0)
    trend = archive().get("/trend?tag=Fluff&from={days_ago(10)}")
    expect (trend.int_at("days.0.stories"), trend.int_at("days.1.thanks")) == (1, 0)

    for story in ["2", "2", "3"] { remove(story) }
    retag("1", ["Angst"])
    thank("1", "bob")
    expect thanks("1", "ann").send().body == `{"counted":false}`
    expect refusal(publication("1", []).send()) == "409 already_published"
    decide("nest", "Angst", "Moods")
    expect both_counts("Moods") == (0, 0)

    restore("1")
    expect both_counts("Moods") == (1, 2)
    kill()
    start([])
    expect both_counts("Moods") == (1, 2) and both_counts("Fluff") == (0, 0)
  })
}

test "a removal or a restoration has a retagging's limits and refusals" {
  with_server(() => {
    is_removed = each(true, false)
    for story in ["1", "2"] { publish(story, ["a"]) }
    saved = scenarios.stored_rows()
    valid = removal_or_restoration(is_removed, "1")
    expect valid.sent_by(vera()).send().status() == 403
    expect refusal(removal_or_restoration(is_removed, "99").send()) == "404 unknown_story"
    for (ahead, refused) in [
      (-day, "409 before_publication"),
      (61s, "400 in_the_future"),
      (day, "400 in_the_future"),
    ] {
      expect refusal(removal_or_restoration(is_removed, "1", Clock.now() + ahead).send()) == refused
    }

    expect unknown_field(valid.with_query("at=1").send()) == "at"
    expect unknown_field(archive().post(valid.path, `{"story":"1","tags":[]}`)) == "tags"
    for story in ["", "s".repeat(201)] {
      expect removal_or_restoration(is_removed, story).send().status() == 400
    }

    expect scenarios.stored_rows() == saved

    restore("2")
    expect stories_under("a") == 2
  })
}

test "a removed story earns nothing in the trending list, but still counts in the period before" {
  with_server(() => {
    write_fluff()
    last_week = "to={days_ago(7)}"
    expect trending(last_week) == [("Fluff", 2, 0)]
    remove("1")
    expect trending(last_week) == [("Fluff", 1, 0)]
    expect trending("by=thanks&{last_week}") == []

    for story in ["2", "2"] { remove(story) }
    expect trending() == []
    for story in ["4", "5"] { publish(story, ["Fluff"]) }
    expect trending() == [("Fluff", 3, 2)]
    remove("5")
    expect trending() == []

    // The tag had these thanks, though their story was down.
    for reader in ["bo", "cy"] { thank("5", reader) }
    expect trending("by=thanks") == []
    restore("5")
    expect trending() == [("Fluff", 3, 2)] and trending("by=thanks") == [("Fluff", 2, 1)]
  })
}

test "growth shows a removal apart from reorganization, and keeps the periods before it" {
  with_server(() => {
    write_fluff()
    remove("1")
    expect growth_of("Fluff") == Growth { before: 2, new: 1, removed: 1, after: 2 }
    expect growth_of("Fluff", :thanks) == Growth { before: 1, removed: 1 }
    until_yesterday = "from={days_ago(6)}&to={days_ago(1)}"
    expect growth_of("Fluff", :stories, until_yesterday) == Growth { before: 2, after: 2 }
    expect growth_of("Fluff", :thanks, until_yesterday) == Growth { before: 1, after: 1 }

    for story in ["2", "2", "3"] { remove(story) }
    expect growth_of("Fluff") == Growth { before: 2, removed: 2 }
    retag("1", ["Angst"])
    expect growth_of("Fluff") == Growth { before: 2, removed: 2 }

    for reader in ["bob", "ann"] { _ = thanks("1", reader).send() }
    decide("nest", "Angst", "Moods")
    restore("1")
    expect growth_of("Fluff") == Growth { before: 2, reorganization: -1, removed: 1 }
    expect growth_of("Angst") == Growth { reorganization: 1, after: 1 }
    expect growth_of("Angst", :thanks) == Growth { new: 1, reorganization: 1, after: 2 }
  })
}

test "a story that was down when the period began is restored, however it came under the tag" {
  with_server(() => {
    publish("1", ["Fluff"], noon_on(days_ago(20)))
    restored = Clock.now() - 2 * day
    restore("1", restored)
    remove("1", Clock.now() - 10 * day)
    thank("1", "ann")
    decide("nest", "Fluff", "Moods")
    for tag in ["Fluff", "Moods"] { expect growth_of(tag) == Growth { restored: 1, after: 1 } }
    expect growth_of("Moods", :thanks) == Growth { reorganization: 1, after: 1 }
    expect trending() == []

    remove("1", restored)
    expect growth_of("Fluff") == Growth {} and growth_of("Fluff", :thanks) == Growth {}
  })
}

test "a removal or a restoration at midnight belongs to the day that starts then" {
  with_server(() => {
    publish("1", ["a"], noon_on(days_ago(20)))
    remove("1", start_of("2027-02-28"))
    restore("1", start_of("2027-03-01"))
    days = ["2027-02-27", "2027-02-28", "2027-03-01"]
    expect days.map(date => growth_of("a", :stories, "from={date}&to={date}")) == [
      Growth { before: 1, after: 1 },
      Growth { before: 1, removed: 1 },
      Growth { restored: 1, after: 1 },
    ]
  })
}

test "whatever fails, removals, restorations and marks are kept, and a retry isn't made again" {
  with_server(() => {
    for story in ["1", "2", "3", "4"] { publish(story, [story]) }
    thank("4", "bot")
    remove("2")
    posts = [
      removal("1").with_key("removal"),
      restoration("2").with_key("restoration"),
      marking(:story, "3", true).with_key("story"),
      marking(:reader, "bot", true).with_key("reader"),
    ]

    replies = simulate(() => tasks.map_index(posts.size, i => posts[i].send()))
    for i, post in posts {
      if replies[i].end is not :status(204) { expect post.send().status() == 204 }
    }

    power_loss()
    start([])
    expect ["1", "2", "3", "4"].map(tag => both_counts(tag)) == [(0, 0), (1, 0), (0, 0), (1, 0)]

    restore("1")
    remove("2")
    clear(:story, "3")
    clear(:reader, "bot")
    for i, post in posts { expect post.send().status() == 204 }
    expect ["1", "2", "3", "4"].map(tag => both_counts(tag)) == [(1, 0), (0, 0), (1, 0), (1, 1)]
  })
}

test "a removal, a mark and a thanks that come at once each take effect" {
  with_server(() => {
    publish("1", ["a"])
    posts = [
      removal("1").with_key("removal"),
      marking(:reader, "bot", true).with_key("mark"),
      thanks("1", "bot").with_key("thanks"),
      retagging("1", ["b"]).with_key("retagging"),
    ]

    _ = simulate(only: [], () => tasks.map_index(posts.size, i => posts[i].send()))
    expect both_counts("b") == (0, 0)
    restore("1")
    expect both_counts("b") == (1, 0)
    clear(:reader, "bot")
    expect both_counts("b") == (1, 1)
  })
}
