// Query fields that are unknown, empty, out of range or repeated.
import server/scenarios { TestClient, anonymous }
import ../main { with_server }
import ./helpers/reports { stories_under, trending, trending_tags }
import ./helpers/requests {
  Post, archive, client, decide, decision, marking, publication, publish, refusal, removal,
  restoration, retagging, thanks, unknown_field, vera,
}

with scenarios

fn merge_spirk() {
  publish("1", ["Spirk"])
  publish("2", ["Kirk/Spock"])
  decide("merge", "Spirk", "Kirk/Spock")
}

// A request that works, with every query field that README.md gives its route.
data Sample { caller: TestClient, query: List<Text> = [], body: Text = "" }

fn Sample.posting(post: Post) -> Sample { Sample { caller: post.caller, body: post.body } }

fn sample_for(route: Str) -> Sample {
  (tag, from, to) = ("tag=Spirk", "from=2027-02-01", "to=2027-03-01")
  match route {
    "POST /publications" => Sample.posting(publication("3", ["new"]))
    "POST /retaggings" => Sample.posting(retagging("1", ["new"]))
    "POST /thanks" => Sample.posting(thanks("1", "ann"))
    "POST /removals" => Sample.posting(removal("1"))
    "POST /restorations" => Sample.posting(restoration("1"))
    "POST /spam" => Sample.posting(marking(:reader, "bot", true))
    "POST /decisions" => Sample.posting(decision("nest", "a", "b"))
    "GET /merge-preview" => Sample { caller: vera(), query: ["tag=a", "target=Spirk"] }
    "GET /counts" => Sample { caller: vera(), query: [tag, "arrangement=0"] }
    "GET /trend" => Sample { caller: vera(), query: [tag, from, to, "arrangement=0"] }
    "GET /growth" => Sample { caller: vera(), query: [tag, from, to] }
    "GET /trending" => Sample {
      caller: vera(),
      query: ["by=thanks", from, to, "arrangement=0", "limit=1"],
    }
    "GET /decisions" => Sample { caller: vera(), query: [tag, "after=0", "limit=1"] }
    else => panic("{route} needs a sample")
  }
}

fn field_name(pair: Str) -> Text { pair.cut('=').0 }

// Unknown fields

test "a query's unknown field is refused, and named" {
  with_server(() => {
    merge_spirk()
    for (target, field) in [
      ("/counts?tag=Kirk/Spock&arrangment=0", "arrangment"),
      ("/counts?tag=Kirk/Spock&Arrangement=0", "Arrangement"),
      ("/growth?tag=Spirk&arrangement=0", "arrangement"),
      ("/trending?tag=Spirk&x=1", "tag"),
      ("/trend?tag=Spirk&by=thanks", "by"),
      ("/decisions?verbose", "verbose"),
      ("/counts?tag=Spirk+&+Comfort", " Comfort"),
      ("/counts?tag=Nobody&x=1", "x"),
      ("/merge-preview?tag=Spirk&target=Kirk/Spock&x=1", "x"),
    ] {
      expect unknown_field(vera().get(target)) == field
    }

    expect archive().get("/merge-preview?tag=Spirk&target=Kirk/Spock&x=1").status() == 403
    for end in ["", "&"] {
      expect archive().get("/counts?tag=Kirk/Spock&arrangement=0{end}").int_at("stories") == 1
    }

    expect archive().get("/trending?").status() == 200
    expect anonymous().get("/healthz?x=1").status() == 200
  })
}

test "a query field's name is decoded, and one that's damaged or empty is unknown" {
  with_server(() => {
    merge_spirk()
    expect archive().get("/counts?%74ag=Kirk/Spock&%61rrangement=0").int_at("stories") == 1
    for (sent, field) in [("%zz", "%zz"), ("%ff", "\u{fffd}"), ("?tag", "?tag"), ("a;b", "a;b")] {
      expect unknown_field(archive().get("/counts?tag=Spirk&{sent}=1")) == field
    }

    for sent in ["=", "=1", "%00", "x".repeat(3000)] {
      expect refusal(archive().get("/counts?tag=Spirk&{sent}")) == "400 unknown_name"
    }
  })
}

test "a post with a query field is refused, and saves nothing" {
  with_server(() => {
    merge_spirk()
    post = publication("3", ["Spirk"])
    expect unknown_field(post.with_query("at=2020-01-01T00:00:00Z").send()) == "at"
    expect stories_under("Kirk/Spock") == 2
    expect post.send().status() == 204
    expect stories_under("Kirk/Spock") == 3
  })
}

// The routes come from the server, so one that's added later is tested too.
test "every route takes its own query fields, and refuses any other" {
  set_time_limit(120s)
  with_server(() => {
    merge_spirk()
    routes = scenarios.served_routes().filter(route => route.1 != "/healthz")
    var names = Set.of<Text>(["at", "story", "TAG", "ta", "tags", " tag", "tag[]", "a&b=c", "é"])
    for (method, path) in routes {
      names.extend(sample_for("{method} {path}").query.map(pair => field_name(pair)))
    }

    for (method, path) in routes {
      Sample { caller, query, body } = sample_for("{method} {path}")
      keyed = caller.with_header("idempotency-key", path)
      saved = scenarios.stored_rows()
      for i, name in names.keys() {
        if query.any(pair => field_name(pair) == name) { continue }
        var pairs = copy query
        pairs.insert(i % (query.size + 1), name.percent_encode() + ["=1", "=", ""][i % 3])
        reply = keyed.call(method, "{path}?{pairs.join("&")}&later=1", body)
        expect unknown_field(reply) == name
      }

      expect client("stranger").call(method, "{path}?x=1", body).status() == 401
      expect scenarios.stored_rows() == saved
      expect keyed.call(method, "{path}?&{query.join("&&")}&", body).status() < 300

      // For a post, this is a retry of one that was accepted.
      expect unknown_field(keyed.call(method, "{path}?{query.join("&")}&x", body)) == "x"
    }
  })
}

// Empty fields

test "a form's blank boxes get their defaults, unless they're required" {
  with_server(() => {
    publish("1", ["Fluff"])
    decide("nest", "Fluff", "Moods")
    expect trending("by=&limit=") == [("Fluff", 1, 0)]
    listed = archive().get("/decisions?after=&limit=")
    expect listed.int_at("decisions.size") == 1 and listed.int_at("decisions.0.number") == 1
    expect refusal(archive().get("/counts?tag=")) == "400 bad_request"
    expect refusal(archive().get("/trending?limt=")) == "400 unknown_name"
  })
}

// A field is optional if the request works without it. There's more to list than either default
// `limit` allows, and the two measures differ, so a wrong default shows too.
test "on every route, an empty query field gets the same reply as leaving it out" {
  set_time_limit(120s)
  with_server(() => {
    merge_spirk()
    publish("many", List.filled_by(21, tag => "t{tag}"))
    for broad in 0..100 { decide("nest", "Spirk", "broad {broad}") }
    for (method, path) in scenarios.served_routes().filter(route => route.1 != "/healthz") {
      Sample { caller, query, body } = sample_for("{method} {path}")

      // Each bit of `blanks` says whether one of the fields is blank.
      for blanks in 1..(1 << query.size) {
        var filled = List<Text>(), empty = List<Text>()
        for i, pair in query {
          if ((blanks >> i) & 1) == 0 {
            filled.push(pair)
          } else {
            empty.push(field_name(pair) + ["=", ""][(blanks + i) % 2])
          }
        }

        left_out = caller.call(method, "{path}?{filled.join("&")}", body)
        sent = caller.call(method, "{path}?{(empty + filled).join("&")}", body)
        if left_out.status() < 300 {
          expect sent.status() == left_out.status() and sent.body == left_out.body
        } else {
          expect refusal(sent) == "400 bad_request"
        }
      }
    }

    expect trending_tags().size == 20
      and archive().get("/decisions").int_at("decisions.size") == 100
  })
}

// Fields that are out of range, or repeated

test "a list's limit is from 1 to 1,000" {
  with_server(() => {
    path = each("/trending", "/decisions")
    for limit in [0, 1001] {
      expect refusal(archive().get("{path}?limit={limit}")) == "400 bad_request"
    }

    expect archive().get("{path}?limit=1000").status() == 200
  })
}

test "a query field that's sent twice is refused, even if one of the two is empty" {
  with_server(() => {
    for query in ["limit=1&limit=1", "limit=&limit=1", "limit=1&limit="] {
      expect refusal(archive().get("/trending?{query}")) == "400 bad_request"
    }
  })
}
