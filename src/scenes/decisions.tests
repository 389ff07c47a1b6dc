// Merges and nestings, and their undoing: which are refused, and how they are listed and kept.
import tasks
import server/scenarios
import ../main { with_server }
import ./helpers/reports { counts, main_tag, stories_under }
import ./helpers/requests { archive, client, decide, decision, publish, refusal }

with scenarios

test "no tag can be its own ancestor, even by way of a synonym" {
  with_server(() => {
    decide("nest", "a", "b")
    decide("merge", "b", "b2")
    decide("nest", "b2", "c")
    expect refusal(decision("nest", "a", "A").send()) == "409 own_ancestor"
    expect refusal(decision("nest", "c", "a").send()) == "409 own_ancestor"
    expect refusal(decision("nest", "b", "b2").send()) == "409 own_ancestor"
    expect refusal(decision("merge", "c", "a").send()) == "409 own_ancestor"
    expect refusal(decision("merge", "a", "c").send()) == "409 own_ancestor"
  })
}

test "a decision that's already made is refused, and only volunteers decide" {
  with_server(() => {
    decide("merge", "a", "b")
    decide("nest", "a", "c")
    expect refusal(decision("merge", "b", "a").send()) == "409 already_synonyms"
    expect refusal(decision("merge", "a", "d").send()) == "409 already_merged"
    expect refusal(decision("nest", "a", "c").send()) == "409 already_nested"
    expect decision("nest", "x", "y").sent_by(archive()).send().status() == 403
  })
}

test "when three volunteers close a circle at once, one of them is refused" {
  with_server(() => {
    statuses = simulate(only: [], () => tasks.map_index(3, i => {
      decision(if i == 0 { "merge" } else { "nest" }, "tag {i}", "tag {(i + 1) % 3}")
        .send()
        .status()
    }))

    expect statuses.sorted() == [201, 201, 409]
  })
}

test "undoing a merge restores the counts without it, and keeps what was decided since" {
  with_server(() => {
    publish("s1", ["a"])
    publish("s2", ["b"])
    decide("merge", "a", "b")
    publish("s3", ["a"])
    publish("s4", ["c"])
    decide("merge", "c", "a")
    decide("nest", "a", "over a")
    decide("nest", "b", "over b")
    names = ["a", "b", "c", "over a", "over b"]
    expect names.map(tag => stories_under(tag)) == [4, 4, 4, 4, 4]
    expect main_tag("c") == "b"

    decide("separate", "a", "b")
    expect names.map(tag => stories_under(tag)) == [3, 1, 3, 3, 1]
    expect main_tag("c") == "a"
  })
}

test "only a link that stands can be undone, and it can then be made the other way" {
  with_server(() => {
    publish("s1", ["a"])
    decide("nest", "a", "b")
    expect refusal(decision("separate", "a", "b").send()) == "409 not_merged"
    expect refusal(decision("unnest", "b", "a").send()) == "409 not_nested"
    decide("unnest", "a", "b")
    expect refusal(decision("unnest", "a", "b").send()) == "409 not_nested"
    decide("nest", "b", "a")
    expect stories_under("a") == 1 and stories_under("b") == 0
  })
}

test "any volunteer may undo a merge, which doesn't bring back a decision that it refused" {
  with_server(() => {
    decide("merge", "A", "B")
    expect refusal(decision("nest", "A", "B").send()) == "409 own_ancestor"
    publish("1", ["A"])
    expect decision("separate", "A", "B").sent_by(client("walt")).send().status() == 201
    expect stories_under("B") == 0

    listed = archive().get("/decisions")
    expect listed.int_at("decisions.size") == 2 and listed.int_at("decisions.0.undone_by") == 2
    for i, (action, by) in [("merge", "vera"), ("separate", "walt")] {
      expect listed.text_at("decisions.{i}.action") == action
      expect listed.text_at("decisions.{i}.by") == by
    }
  })
}

test "decisions are listed in order, in pages and by tag" {
  with_server(() => {
    decide("merge", "a", "b")
    decide("nest", "c", "d")
    decide("separate", "a", "b")
    all = archive().get("/decisions")
    expect all.int_at("decisions.size") == 3 and all.int_at("decisions.0.undone_by") == 3
    expect ["action", "tag", "target", "by"].map(field => all.text_at("decisions.1.{field}"))
      == ["nest", "c", "d", "vera"]

    page = archive().get("/decisions?after=1&limit=1")
    expect page.int_at("decisions.size") == 1 and page.int_at("decisions.0.number") == 2
    of_b = archive().get("/decisions?tag=b&after=1")
    expect of_b.int_at("decisions.size") == 1 and of_b.int_at("decisions.0.number") == 3
  })
}

test "whatever fails, a decision that's retried under its key is made once" {
  with_server(() => {
    decide("merge", "a", "b")
    separation = decision("separate", "a", "b").with_key("key")
    _ = simulate(() => separation.send())
    expect separation.send().body == `{"arrangement":2}`
    expect main_tag("a") == "a" and counts("a").int_at("arrangement") == 2
  })
}
