// Which stories and thanks are new for a tag, and which came to it by reorganization.
import server/scenarios { day, wait }
import ../main { with_server }
import ../model { Growth }
import ./helpers/reports { growth_of, trending }
import ./helpers/requests { archive, decide, publish, retag, thank }
import ./helpers/times { noon_on }

with scenarios

test "growth is split into new writing and reorganization" {
  with_server(() => {
    for story in ["old 1", "old 2"] { publish(story, ["a"], noon_on("2027-01-01")) }
    publish("own", ["b"], noon_on("2027-01-01"))
    publish("before the merge", ["a"])
    thank("old 1", "ann")
    decide("merge", "a", "b")
    publish("after the merge", ["a"])
    thank("old 1", "bo")
    retag("own", ["c"])
    merged = archive().get("/growth?tag=b")
    expect merged.json_at("stories")
      == `{"before":1,"new_writing":1,"reorganization":2,"restored":0,"removed":0,"after":4}`
    expect merged.json_at("thanks")
      == `{"before":0,"new_thanks":1,"reorganization":1,"restored":0,"removed":0,"after":2}`

    wait(day)
    decide("separate", "a", "b")
    expect archive().get("/growth?tag=b&from=2027-03-02").json_at("stories")
      == `{"before":4,"new_writing":0,"reorganization":-4,"restored":0,"removed":0,"after":0}`

    // A period that's over is reported as it was.
    expect archive().get("/growth?tag=b&to=2027-03-01").body == merged.body
  })
}

test "a tag keeps its new writing when another is put between it and the stories" {
  with_server(() => {
    decide("nest", "Kirk/Spock", "Star Trek")
    for story in ["s1", "s2", "s3"] { publish(story, ["Kirk/Spock"]) }
    for reader in ["ann", "bo"] { thank("s1", reader) }
    decide("nest", "Original Series", "Star Trek")
    decide("nest", "Kirk/Spock", "Original Series")
    decide("unnest", "Kirk/Spock", "Star Trek")
    expect growth_of("Star Trek") == Growth { new: 3, after: 3 }
    expect growth_of("Star Trek", :thanks) == Growth { new: 2, after: 2 }
    expect growth_of("Original Series") == Growth { reorganization: 3, after: 3 }
    expect growth_of("Original Series", :thanks) == Growth { reorganization: 2, after: 2 }
    expect trending() == [("Kirk/Spock", 3, 0), ("Star Trek", 3, 0)]
    expect trending("by=thanks") == [("Kirk/Spock", 2, 0), ("Star Trek", 2, 0)]
  })
}

test "a nesting that's made again brings back the new writing that the tag had, and no other" {
  with_server(() => {
    decide("nest", "Kirk/Spock", "Star Trek")
    for story in ["s1", "s2", "s3"] { publish(story, ["Kirk/Spock"]) }
    decide("unnest", "Kirk/Spock", "Star Trek")
    expect growth_of("Star Trek") == Growth {} and trending() == [("Kirk/Spock", 3, 0)]

    publish("s4", ["Kirk/Spock"])
    decide("nest", "Kirk/Spock", "Star Trek")
    expect growth_of("Star Trek") == Growth { new: 3, reorganization: 1, after: 4 }
    expect trending() == [("Kirk/Spock", 4, 0), ("Star Trek", 3, 0)]
    expect trending("arrangement=1") == [("Kirk/Spock", 4, 0), ("Star Trek", 4, 0)]
    expect trending("arrangement=2") == [("Kirk/Spock", 4, 0)]
  })
}

test "a tag keeps a story that's retagged with one that was nested under it later" {
  with_server(() => {
    decide("nest", "Kirk/Spock", "Star Trek")
    publish("s1", ["Kirk/Spock"])
    decide("nest", "Spock/McCoy", "Star Trek")
    retag("s1", ["Spock/McCoy"])
    expect growth_of("Star Trek") == Growth { new: 1, after: 1 }
      and trending() == [("Star Trek", 1, 0)]
  })
}

test "a merge that was separated earns a tag nothing, however the story comes back" {
  with_server(() => {
    decide("merge", "A", "B")
    publish("s1", ["A"])
    decide("separate", "A", "B")
    action = each("nest", "merge")
    decide(action, "A", "B")
    expect growth_of("B") == Growth { reorganization: 1, after: 1 }
    expect trending() == if action == "nest" { [("A", 1, 0)] } else { [] }
  })
}

test "a merge counts for what a tag had until the report's arrangement separates it" {
  with_server(() => {
    decide("merge", "A", "B")
    publish("s1", ["A"])
    wait(day)
    decide("separate", "A", "B")
    decide("merge", "A", "B")
    expect trending() == [] and trending("arrangement=1") == [("B", 1, 0)]
    expect growth_of("B", :stories, "to=2027-03-01").new == 1
  })
}
