// Stories and readers that are marked as spam.
import server/scenarios { kill, start }
import ../main { with_server }
import ../model { Growth }
import ./helpers/reports { both_counts, changed_tags, growth_of, preview, stories_under, trending }
import ./helpers/requests {
  archive, clear, decide, mark, marking, publication, publish, refusal, remove, restore, retag,
  thank, thanks, vera,
}
import ./helpers/times { days_ago, noon_on }

with scenarios

test "marked stories are left out of the past too, and a mark is independent of a removal" {
  with_server(() => {
    for story in 1..=7 { publish("{story}", ["Fluff"], noon_on(days_ago(10))) }

    for story in 8..=10 { publish("{story}", ["Fluff"]) }
    expect trending() == []
    for story in [1, 2, 3, 4, 5, 5] { mark(:story, "{story}") }
    expect trending() == [("Fluff", 3, 2)]
    kill()
    start([])
    for is_removed in [false, true] {
      if is_removed { remove("1") }
      expect stories_under("Fluff") == 5 and trending() == [("Fluff", 3, 2)]
      expect growth_of("Fluff") == Growth { before: 2, new: 3, after: 5 }
      expect growth_of("Fluff", :stories, "to={days_ago(7)}") == Growth { new: 2, after: 2 }
    }

    clear(:story, "1")
    expect stories_under("Fluff") == 5 and trending() == []
    expect growth_of("Fluff") == Growth { before: 3, new: 3, removed: 1, after: 5 }

    restore("2")
    expect stories_under("Fluff") == 5
  })
}

test "a marked reader's thanks count nowhere until they're cleared, and nor does a removed story" {
  with_server(() => {
    publish("1", ["Spirk"])
    publish("2", ["Kirk/Spock"])
    thank("1", "bot")
    thank("2", "ann")
    mark(:reader, "bot")
    thank("2", "bot")
    expect thanks("2", "bot").send().body == `{"counted":false}`
    expect trending("by=thanks") == [("Kirk/Spock", 1, 0)]
    previewed = preview("Spirk", "Kirk/Spock")
    expect changed_tags(previewed) == ["Kirk/Spock", "Spirk"]
    for i in 0..2 {
      expect previewed.json_at("changes.{i}.after") == `{"stories":2,"thanks":1}`
    }

    clear(:reader, "bot")
    expect both_counts("Spirk") == (1, 1) and both_counts("Kirk/Spock") == (1, 2)

    decide("merge", "Spirk", "Kirk/Spock")
    remove("1")
    decide("separate", "Spirk", "Kirk/Spock")
    expect both_counts("Kirk/Spock", "arrangement=1") == (1, 2)
    expect preview("Spirk", "Kirk/Spock").json_at("changes")
      == `[{"tag":"Spirk","before":{"stories":0,"thanks":0},"after":{"stories":1,"thanks":2}}]`
    restore("1")
    expect both_counts("Spirk") == (1, 1) and both_counts("Kirk/Spock", "arrangement=1") == (2, 3)
    expect trending() == [("Kirk/Spock", 1, 0), ("Spirk", 1, 0)]
  })
}

test "a mark names one story or one reader, and nothing else" {
  with_server(() => {
    publish("1", ["a"])
    thank("1", "ann")
    saved = scenarios.stored_rows()
    expect marking(:story, "1", true).sent_by(vera()).send().status() == 403
    for is_spam in [true, false] {
      expect refusal(marking(:story, "99", is_spam).send()) == "404 unknown_story"
    }

    for body in [
      `{"spam":true,"story":"1","reader":"ann"}`,
      `{"spam":true,"story":"99","reader":"ann"}`,
      `{"spam":true}`,
      `{"spam":true,"story":null}`,
      `{"story":"1"}`,
      `{"spam":null,"story":"1"}`,
      `{"spam":"true","story":"1"}`,
      `{"spam":true,"reader":""}`,
      `{"spam":true,"story":"1","at":"2027-03-01T09:00:00Z"}`,
    ] {
      expect archive().post("/spam", body).status() == 400
    }

    expect scenarios.stored_rows() == saved

    // Nobody by these names has thanked anything.
    for reader in ["Ann", "1"] { mark(:reader, reader) }
    clear(:reader, "bo")
    expect both_counts("a") == (1, 1)
  })
}

test "a marked story keeps its id and its tags, and takes posts as before" {
  with_server(() => {
    publish("1", ["Cheap Pills"])
    mark(:story, "1")
    expect refusal(publication("1", []).send()) == "409 already_published"
    retag("1", ["a"])
    thank("1", "ann")
    expect both_counts("Cheap Pills") == (0, 0) and both_counts("a") == (0, 0)
    clear(:story, "1")
    expect both_counts("a") == (1, 1)
  })
}
