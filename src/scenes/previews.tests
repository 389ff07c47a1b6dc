// The preview of a merge.
import server/scenarios
import ../main { with_server }
import ./helpers/reports { counts, preview, stories_under }
import ./helpers/requests { archive, decide, publish, refusal, thank }

with scenarios

test "a preview lists the counts that a merge then changes, and saves nothing" {
  with_server(() => {
    publish("s1", ["a"])
    publish("s2", ["a", "b"])
    thank("s1", "ann")
    for (tag, target) in [("a", "both"), ("b", "both"), ("b", "over b")] {
      decide("nest", tag, target)
    }

    change = `"before":{"stories":1,"thanks":0},"after":{"stories":2,"thanks":1}`
    expect preview("a", "b").json_at("changes")
      == "[\{\"tag\":\"b\",{change}},\{\"tag\":\"over b\",{change}}]"
    expect preview("a", "unheard").text_at("main_tag") == "unheard"
    expect counts("unheard").status() == 404
    expect stories_under("b") == 1 and counts("b").int_at("arrangement") == 3

    decide("merge", "a", "b")
    expect ["a", "b", "over b", "both"].map(tag => stories_under(tag)) == [2, 2, 2, 2]
  })
}

test "a preview is refused as its merge would be" {
  with_server(() => {
    decide("nest", "a", "b")
    expect refusal(preview("a", "b")) == "409 own_ancestor"
    expect refusal(preview("new", "NEW")) == "409 already_synonyms"
    expect archive().get("/merge-preview?tag=a&target=c").status() == 403
  })
}
