// Publications, retaggings and thanks: who may post them, which are refused, and that none is lost.
import tasks
import server/scenarios { anonymous, kill, power_loss, start }
import ../main { with_server }
import ../model { Growth }
import ./helpers/reports { counts, growth_of, stories_under, trending }
import ./helpers/requests {
  client, publication, publish, refusal, retag, retagging, thank, thanks, vera,
}
import ./helpers/times { noon_on }

with scenarios

test "a story survives a crash, and can't be published again" {
  with_server(() => {
    publish("s1", ["a"])
    kill()
    start([])
    expect refusal(publication("s1", ["a"]).send()) == "409 already_published"
  })
}

test "only the archive posts publications" {
  with_server(() => {
    post = publication("s1", ["a"])
    expect post.sent_by(anonymous()).send().status() == 401
    expect post.sent_by(client("stranger")).send().status() == 401
    expect post.sent_by(vera()).send().status() == 403
  })
}

test "a refused publication leaves no tag behind" {
  with_server(() => {
    publish("s1", [])
    expect publication("s1", ["a"]).send().status() == 409
    expect publication("s2", ["a", " "]).send().status() == 400
    expect counts("a").status() == 404
  })
}

test "a publication has limits on its tags, their length, and the bytes in its story's id" {
  with_server(() => {
    for post in [
      publication("1", List.filled_by(201, tag => "t{tag}")),
      publication("1", ["t".repeat(201)]),
      publication("\u{e9}".repeat(101), ["a"]),
    ] {
      expect refusal(post.send()) == "400 bad_request"
    }

    publish("\u{e9}".repeat(100), ["a"])
  })
}

test "a reader's thanks count once for each story" {
  with_server(() => {
    publish("s1", ["a", "b"])
    publish("s2", ["a"])
    expect thanks("s1", "ann").send().body == `{"counted":true}`
    expect thanks("s1", "ann").send().body == `{"counted":false}`
    thank("s1", "bo")
    thank("s2", "ann")
    expect counts("a").int_at("thanks") == 3 and counts("b").int_at("thanks") == 2
  })
}

// `simulate` runs this many times, with a crash, a power loss or a bad disk at each write in turn.
test "whatever fails, acknowledged thanks are kept and a retry doesn't count twice" {
  with_server(() => {
    publish("s1", ["a"])
    replies = simulate(() => tasks.map_index(3, i => thanks("s1", "reader {i}").send()))
    for i, reply in replies {
      retry = thanks("s1", "reader {i}").send()
      if reply.end is :status(200) { expect retry.body == `{"counted":false}` }
    }

    expect counts("a").int_at("thanks") == 3
  })
}

test "a retagging moves a story, with its thanks" {
  with_server(() => {
    publish("s1", ["a", "b"])
    thank("s1", "ann")
    retag("s1", ["b", "c"])
    expect ["a", "b", "c"].map(tag => stories_under(tag)) == [0, 1, 1]
    expect counts("a").int_at("thanks") == 0 and counts("c").int_at("thanks") == 1
    expect retagging("s1", []).sent_by(vera()).send().status() == 403
  })
}

// Only the retagging of the 24th, which arrives last, says that "b" had the second thanks.
test "whatever fails, a story's earlier retaggings are kept" {
  with_server(() => {
    publish("s1", ["a"], noon_on("2027-02-20"))
    for date in [23, 25, 27] { thank("s1", "r{date}", noon_on("2027-02-{date}")) }

    retag("s1", ["a", "b", "c"])
    late = [
      retagging("s1", ["c"], noon_on("2027-02-26")),
      retagging("s1", ["b"], noon_on("2027-02-24")),
    ]

    replies = simulate(() => late.map(post => post.send()))
    for i, post in late {
      if replies[i].end is not :status(204) { expect post.send().status() == 204 }
    }

    power_loss()
    start([])
    expect trending("by=thanks") == [("a", 1, 0), ("b", 1, 0), ("c", 1, 0)]
    expect growth_of("b", :thanks, "from=2027-02-25&to=2027-02-25")
      == Growth { before: 1, new: 1, after: 2 }
  })
}
