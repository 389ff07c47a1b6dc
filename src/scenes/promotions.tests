// Promotions, which choose the main tag of some synonyms.
import tasks
import server/scenarios { kill, power_loss, start }
import ../main { with_server }
import ../model { Growth }
import ./helpers/reports {
  both_counts, changed_tags, counts, growth_of, main_tag, preview, stories_under, trending,
  trending_tags,
}
import ./helpers/requests {
  archive, decide, decision, promote, promotion, publish, refusal, thank, unknown_field, vera,
}
import ./helpers/times { days_ago, noon_on }

with scenarios

fn promote_spirk() {
  decide("nest", "Kirk/Spock", "Star Trek")
  for tag in ["Spirk", "K/S"] { decide("merge", tag, "Kirk/Spock") }
  for story in ["1", "2"] { publish(story, ["Spirk"]) }
  publish("3", ["Kirk/Spock"])
  thank("1", "ann")
  expect promote("Spirk") == 4
}

test "a promoted tag is the main tag of its synonyms, and the new writing stays new" {
  with_server(() => {
    promote_spirk()
    for _ in 0..2 {
      for tag in ["Spirk", "K/S", "Kirk/Spock"] {
        expect main_tag(tag) == "Spirk" and both_counts(tag) == (3, 1)
      }

      expect trending() == [("Spirk", 3, 0), ("Star Trek", 3, 0)]
      expect growth_of("Star Trek") == Growth { new: 3, after: 3 }
      kill()
      start([])
    }

    expect main_tag("Spirk", "arrangement=3") == "Kirk/Spock"
    expect trending_tags("arrangement=3") == ["Kirk/Spock", "Star Trek"]
  })
}

test "a promotion is listed with the main tag that it replaced, and found by either" {
  with_server(() => {
    promote_spirk()
    for tag in ["Kirk/Spock", "Spirk"] {
      listed = archive().get("/decisions?tag={tag}&after=3")
      expect listed.int_at("decisions.size") == 1 and listed.int_at("decisions.0.number") == 4
      expect ["action", "tag", "target", "by"].map(field => listed.text_at("decisions.0.{field}"))
        == ["promote", "Spirk", "Kirk/Spock", "vera"]
    }

    expect archive().get("/decisions?tag=K/S&after=3").int_at("decisions.size") == 0
  })
}

test "a promoted tag is previewed and merged as a main tag, and the old one as a synonym" {
  with_server(() => {
    promote_spirk()
    publish("4", ["Space Husbands"])
    previewed = preview("Space Husbands", "Kirk/Spock")
    expect previewed.text_at("main_tag") == "Spirk"
    expect changed_tags(previewed) == ["Space Husbands", "Spirk", "Star Trek"]
    for i, before in [1, 3, 3] {
      expect previewed.int_at("changes.{i}.before.stories") == before
      expect previewed.int_at("changes.{i}.after.stories") == 4
    }

    expect refusal(decision("merge", "Kirk/Spock", "Space Husbands").send()) == "409 already_merged"
    expect refusal(preview("Kirk/Spock", "Space Husbands")) == "409 already_merged"

    merged = decision("merge", "Spirk", "Space Husbands").send()
    expect merged.status() == 201 and merged.int_at("arrangement") == 5
    expect main_tag("K/S") == "Space Husbands" and stories_under("K/S") == 4
    expect stories_under("Star Trek") == 4
    expect promote(" kirk/spock") == 6
    expect main_tag("Space Husbands") == "Kirk/Spock" and stories_under("Space Husbands") == 4
    expect trending() == [("Kirk/Spock", 3, 0), ("Star Trek", 3, 0)]
  })
}

test "only a volunteer promotes, and only a synonym that exists, with no target" {
  with_server(() => {
    promote_spirk()
    decide("merge", "Spirk", "Space Husbands")
    expect promote("Kirk/Spock") == 6
    saved = scenarios.stored_rows()
    for tag in ["Kirk/Spock", "Star Trek"] {
      expect refusal(promotion(tag).send()) == "409 already_main"
    }

    expect refusal(promotion("Nobody").send()) == "404 unknown_tag"
    expect refusal(counts("Nobody")) == "404 unknown_tag"
    for tag in ["Spirk", "Nobody", "Star Trek"] {
      reply = decision("promote", tag, "Kirk/Spock").send()
      expect refusal(reply) == "400 bad_request" and reply.text_at("field") == "target"
    }

    for action in ["merge", "separate", "nest", "unnest"] {
      for (query, target) in [("", ""), ("", `,"target":null`), ("?x=1", "")] {
        reply =
          vera().post("/decisions{query}", "\{\"action\":\"{action}\",\"tag\":\"Spirk\"{target}}")
        expect reply.status() == 400
        expect reply.body
          == `{"error":"bad_request","message":"target: is needed","field":"target"}`
      }
    }

    body = `{"action":"promote","tag":"Spirk","target":null}`
    expect archive().post("/decisions", body).status() == 403
    expect unknown_field(vera().post("/decisions?x=1", body)) == "x"
    expect scenarios.stored_rows() == saved and counts("Spirk").int_at("arrangement") == 6
    expect vera().post("/decisions", body).body == `{"arrangement":7}`
  })
}

test "the trending list judges a promoted tag by its own numbers" {
  with_server(() => {
    publish("1", ["Jayvik"], noon_on(days_ago(10)))
    for story in 2..=4 { publish("{story}", ["Jayvik"]) }
    decide("merge", "Jayvik", "Jayce/Viktor")
    for promoted in ["", "Jayvik", "Jayce/Viktor"] {
      if promoted != "" { _ = promote(promoted) }
      expect trending() == if promoted == "Jayvik" { [("Jayvik", 3, 1)] } else { [] }
      expect stories_under("Jayvik") == 4 and stories_under("Jayce/Viktor") == 4
    }
  })
}

test "a merge is separated as it was made, and takes the promotions that relied on it" {
  with_server(() => {
    promote_spirk()
    decide("merge", "Space Husbands", "Kirk/Spock")
    _ = promote("Space Husbands")
    expect refusal(decision("separate", "Kirk/Spock", "Space Husbands").send()) == "409 not_merged"
    decide("separate", "Space Husbands", "Kirk/Spock")
    expect main_tag("K/S") == "Spirk" and main_tag("Space Husbands") == "Space Husbands"
    expect trending() == [("Spirk", 3, 0), ("Star Trek", 3, 0)]
    expect archive().get("/decisions?after=5").text_at("decisions.0.target") == "Spirk"

    decide("separate", "Spirk", "Kirk/Spock")
    expect main_tag("K/S") == "Kirk/Spock" and main_tag("Spirk") == "Spirk"
    decide("merge", "Spirk", "Kirk/Spock")
    expect main_tag("Spirk") == "Kirk/Spock"
  })
}

test "whatever fails, a promotion is kept, and a retry under its key isn't made again" {
  with_server(() => {
    decide("merge", "a", "b")
    keyed = promotion("a").with_key("key")
    first = simulate(() => keyed.send())
    if first.end is not :status(201) { expect keyed.send().status() == 201 }
    power_loss()
    start([])
    expect main_tag("b") == "a" and promote("b") == 3
    expect keyed.send().body == `{"arrangement":2}`
    expect main_tag("a") == "b" and counts("a").int_at("arrangement") == 3
  })
}

test "when volunteers promote at once, each replaces the one before, and the last one leads" {
  with_server(() => {
    for tag in ["a", "b"] { decide("merge", tag, "c") }
    tags = ["a", "b", "a"]
    statuses = simulate(only: [], () => tasks.map_index(3, i => promotion(tags[i]).send().status()))
    listed = archive().get("/decisions?after=2")
    count = listed.int_at("decisions.size")
    expect statuses.sorted() == [201, 201, if count == 3 { 201 } else { 409 }]
    var leader: Text = "c"
    for i in 0..count {
      expect listed.text_at("decisions.{i}.target") == leader
      expect listed.text_at("decisions.{i}.tag") != leader
      leader = listed.text_at("decisions.{i}.tag")
    }

    for tag in ["a", "b", "c"] { expect main_tag(tag) == leader }
  })
}
