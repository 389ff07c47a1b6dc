// The preview of a merge.
import server/scenarios
import ../main { with_server }
import ./helpers/reports { Measure, changed_tags, counts, preview, stories_under }
import ./helpers/requests { archive, decide, mark, publish, refusal, remove, thank }

with scenarios

test "a preview lists the counts that a merge then changes, and saves nothing" {
  with_server(() => {
    publish("s1", ["a"])
    publish("s2", ["a", "b"])
    thank("s1", "ann")
    for (tag, target) in [("a", "both"), ("b", "both"), ("b", "over b")] {
      decide("nest", tag, target)
    }

    change = `"before":{"stories":1,"thanks":0},"after":{"stories":2,"thanks":1}`
    expect preview("a", "b").json_at("changes")
      == "[\{\"tag\":\"b\",{change}},\{\"tag\":\"over b\",{change}}]"
    expect preview("a", "unheard").text_at("main_tag") == "unheard"
    expect counts("unheard").status() == 404
    expect stories_under("b") == 1 and counts("b").int_at("arrangement") == 3

    decide("merge", "a", "b")
    expect ["a", "b", "over b", "both"].map(tag => stories_under(tag)) == [2, 2, 2, 2]
  })
}

test "a preview counts a broad tag's stories once, without removed ones or spam" {
  with_server(() => {
    for tag in ["Spock", "Kirk"] { decide("nest", tag, "Star Trek") }
    publish("1", ["Spock"])
    publish("2", ["Mr. Spock", "Kirk"])
    for story in ["3", "4"] { publish(story, ["Mr. Spock"]) }
    publish("5", ["Kirk"])
    for story in 1..=5 {
      for reader in ["ann", "bot"] { thank("{story}", reader) }
    }

    mark(:reader, "bot")
    remove("4")
    previewed = preview("Mr. Spock", "Spock")
    expect changed_tags(previewed) == ["Mr. Spock", "Spock", "Star Trek"]
    for i, (before, after) in [(2, 3), (1, 3), (3, 4)] {
      for measure in Measure.all {
        expect previewed.int_at("changes.{i}.before.{measure}") == before
        expect previewed.int_at("changes.{i}.after.{measure}") == after
      }
    }
  })
}

test "a preview is refused as its merge would be" {
  with_server(() => {
    decide("nest", "a", "b")
    expect refusal(preview("a", "b")) == "409 own_ancestor"
    expect refusal(preview("new", "NEW")) == "409 already_synonyms"
    expect archive().get("/merge-preview?tag=a&target=c").status() == 403
  })
}
