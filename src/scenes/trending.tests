// Which tags are listed as trending, and that reorganization alone lists none.
import server/scenarios { day, wait }
import ../main { with_server }
import ../model { Growth }
import ./helpers/reports { growth_of, trending, trending_tags }
import ./helpers/requests { archive, decide, publish, remove, retag, thank }
import ./helpers/times { noon_on }

with scenarios

// Nests A and B under P on 1 March, publishes two stories tagged A on the 3rd, and waits for the
// 10th.
fn write_under_p_last_week() {
  for tag in ["A", "B"] { decide("nest", tag, "P") }
  wait(2 * day)
  for story in ["old 1", "old 2"] { publish(story, ["A"]) }
  wait(7 * day)
}

test "tags trend by how much more was written than in the week before" {
  with_server(() => {
    decide("nest", "b", "broad")
    decide("merge", "b2", "b")
    publish("long ago", ["a"], noon_on("2027-02-15"))
    publish("last week", ["steady", "c"], noon_on("2027-02-22"))
    publish("this week", ["steady", "c", "a"], noon_on("2027-02-23"))
    publish("s1", ["b", "b2", "c"])
    publish("s2", ["b2"])
    expect trending_tags() == ["b", "broad", "a", "c"] and trending_tags("limit=1") == ["b"]
    expect archive().get("/trending").json_at("tags.3")
      == `{"tag":"c","recent":2,"previous":1,"rise":1}`
    expect trending_tags("arrangement=0") == ["b2", "a", "b", "c"]
    expect trending_tags("from=2027-02-15&to=2027-02-15") == ["a"]

    thank("last week", "ann")
    expect trending_tags("by=thanks") == ["c", "steady"]
  })
}

test "merging, nesting and retagging don't make a tag trend" {
  with_server(() => {
    publish("old", ["a"], noon_on("2026-01-01"))
    publish("new", ["b"])
    thank("new", "ann")
    decide("merge", "a", "quiet")
    decide("nest", "b", "quiet")
    retag("old", ["elsewhere"])
    retag("new", ["b", "added"])
    expect trending_tags() == ["b"] and trending_tags("by=thanks") == ["b"]
    decide("merge", "b", "renamed")
    expect trending_tags() == []
    decide("separate", "b", "renamed")
    expect trending_tags() == ["b"]
  })
}

test "a steady tag doesn't trend when another joins it, or when an older story leaves it" {
  with_server(() => {
    for tag in ["a", "b"] { publish("old {tag}", [tag], noon_on("2027-02-20")) }

    decide("merge", "a", "b")
    for tag in ["a", "b"] { publish("new {tag}", [tag]) }
    expect trending_tags() == []
    retag("old b", [])
    expect trending_tags() == []
  })
}

test "a level tag doesn't trend when last week's stories are unnested from it" {
  with_server(() => {
    write_under_p_last_week()
    for story in ["new 1", "new 2"] { publish(story, ["B"]) }
    expect trending() == [("B", 2, 0)]
    decide("unnest", "A", "P")
    expect trending() == [("B", 2, 0)]
    publish("new 3", ["B"])
    expect trending() == [("B", 3, 0), ("P", 3, 2)]
  })
}

test "a level tag doesn't trend when only this week's stories are refiled under it" {
  with_server(() => {
    write_under_p_last_week()
    for story in ["new 1", "new 2"] { publish(story, ["A"]) }
    for story in ["new 1", "new 2"] { retag(story, ["B"]) }
    decide("unnest", "A", "P")
    expect growth_of("P") == Growth { before: 2, new: 2, reorganization: -2, after: 2 }
      and trending() == []
  })
}

// The two are counted in different ways, since a decision has named only Fluff.
test "a tag that no decision has named trends just as one that was nested and unnested" {
  with_server(() => {
    for action in ["nest", "unnest"] { decide(action, "Fluff", "Moods") }
    both: List<Text> = ["Angst", "Fluff"]
    publish("1", both, Clock.now() - 10 * day)
    for story in 2..=6 { publish("{story}", both) }
    publish("7", ["Humor"])
    retag("7", both)
    retag("6", [])
    for story in ["1", "5"] { remove(story) }
    expect trending() == [("Angst", 3, 1), ("Fluff", 3, 1)]
  })
}
