// Two sets of tags, "x0", "x1"… and "y0", "y1"…, get the same random history, except that "x" also
// gets something that should leave no trace. Their reports then have to agree.
import random { Rng }
import server/scenarios { day, wait }
import ../main { with_server }
import ../model { Link, tag_count }
import ./helpers/random_picks { moment_of, random_date, random_link, random_tags }
import ./helpers/reports {
  Measure, both_counts, growth_of, main_tag, preview, report, trending, trending_tags,
}
import ./helpers/requests {
  Marked, decide, decision, make_known, mark, marking, promote, promotion, publication, publish,
  refusal, removal, restoration, retagging, thank, thanks,
}

with scenarios

type EventKind = publication | retagging | thanks

// Posts the same random event for the worlds "x" and "y", which have to get the same reply. With
// `is_spam`, it's for a story or from a reader that only "x" has.
fn post_in_both(edit rng: Rng, is_spam: Bool) {
  kind = [EventKind.publication, :retagging, :thanks, :thanks][rng.below(4)]
  is_from_bot = is_spam and kind is :thanks and rng.below(3) > 0
  story = if is_spam and not is_from_bot { "spam" } else { "{rng.below(4)}" }
  reader = if is_from_bot { "bot" } else { "{rng.below(4)}" }
  (tags, is_dated, date) = (random_tags(edit rng), rng.below(3) == 0, random_date(edit rng))
  at: Moment? = if is_dated { moment_of(date) } else { none }
  var replies = List<(Int, Text)>()
  for world in ["x", "y"] {
    if is_spam and world == "y" { break }
    (id, names) = ("{world}{story}", tags.map(tag => "{world}{tag}"))
    post = match kind {
      :publication => publication(id, names, at)
      :retagging => retagging(id, names, at)
      :thanks => thanks(id, "{world}{reader}", at)
    }

    reply = post.send()
    replies.push((reply.status(), reply.body))
  }

  expect is_spam or replies[0] == replies[1]
}

fn expect_same_report(path: Str, tag: Int, query: Str = "") {
  expect report(path, "x{tag}", query).body.replace(`"x`, `"y`)
    == report(path, "y{tag}", query).body
}

// The tags "x0", "x1"… have to be listed just as "y0", "y1"… are.
fn expect_same_trending(query: Str) {
  listed = trending(query).map(((tag, recent, previous)) => "{tag} {recent}/{previous}")
  expect listed.filter_map(row => row.strip_prefix("x"))
    == listed.filter_map(row => row.strip_prefix("y"))
}

// Here "x" gets one merge more, which is separated in the end.
test "once a merge is undone, nothing shows that it was made" (seed: u64) {
  set_time_limit(120s)
  with_server(() => {
    var rng = random.new(seed), nested = List<Link>()
    for world in ["x", "y"] {
      publish(world, List.filled_by(tag_count, tag => "{world}{tag}"))
    }

    decide("merge", "x0", "x1")
    for step in 0..20 {
      if step == 8 { wait(day) }
      link = random_link(edit rng)
      action = if link.is_merge { "merge" } else { "nest" }
      if decision(action, "x{link.tag}", "x{link.target}").send().status() == 201 {
        decide(action, "y{link.tag}", "y{link.target}")
        if not link.is_merge { nested.push(link) }
      }

      // Without the merge, the tag may be a main tag already.
      promoted = rng.below(tag_count)
      if rng.below(2) == 0 and promotion("x{promoted}").send().status() == 201 {
        if main_tag("y{promoted}") != "y{promoted}" { _ = promote("y{promoted}") }
      }

      if rng.below(4) == 0 and not nested.is_empty() {
        undone = nested.swap_remove(rng.below(nested.size))
        for world in ["x", "y"] {
          decide("unnest", "{world}{undone.tag}", "{world}{undone.target}")
        }
      }

      tags = random_tags(edit rng)
      for world in ["x", "y"] {
        publish("{world}{step}", tags.map(tag => "{world}{tag}"))
        thank("{world}{step / 2}", "r{step}")
      }
    }

    decide("separate", "x0", "x1")
    for tag in 0..tag_count {
      expect_same_report("/counts", tag)
      for measure in Measure.all {
        growth = growth_of("x{tag}", measure)
        expect growth == growth_of("y{tag}", measure)
          and growth.restored == 0
          and growth.removed == 0
      }
    }

    for query in ["by=stories", "by=thanks", "from=2027-03-02", "from=2027-03-02&by=thanks"] {
      expect_same_trending(query)
    }
  })
}

// Here "x" also gets spam that's marked in the end, and removals and marks that are then undone.
test "marked spam, a restored story and a cleared mark leave no trace" (seed: u64) {
  set_time_limit(120s)
  with_server(() => {
    var rng = random.new(seed)
    make_known(["x", "y"].flat_map(world => List.filled_by(tag_count, tag => "{world}{tag}")))
    second_day = "from=2027-03-02&to=2027-03-02"
    queries = ["by=stories", "by=thanks", second_day, "{second_day}&by=thanks"]
    for step in 0..48 {
      wait(if step == 24 { day } else { 5m })
      post_in_both(edit rng, is_spam: false)
      (link, name) = (random_link(edit rng), "x{rng.below(4)}")
      match rng.below(6) {
        0 => for world in ["x", "y"] {
          action = if link.is_merge { "merge" } else { "nest" }
          _ = decision(action, "{world}{link.tag}", "{world}{link.target}").send()
        }
        1 | 2 => post_in_both(edit rng, is_spam: true)
        3 => _ = marking(Marked.all[rng.below(2)], name, rng.below(2) == 0).send()
        4 => _ = restoration(name).send()
        else => {
          // A removal never puts a tag on the trending list.
          listed = queries.map(query => trending_tags(query))
          _ = removal(name).send()
          for i, query in queries { expect trending_tags(query).all(tag => listed[i].has(tag)) }
        }
      }
    }

    _ = marking(:story, "xspam", true).send()
    mark(:reader, "xbot")
    for number in 0..4 {
      _ = restoration("x{number}").send()
      for marked in Marked.all { _ = marking(marked, "x{number}", false).send() }
    }

    // Growth keeps a removal's history, but not for a period that has both it and its restoration.
    for tag in 0..tag_count {
      for path in ["/counts", "/trend", "/growth"] { expect_same_report(path, tag) }
      expect_same_report("/counts", tag, "arrangement=0")
    }

    for query in queries { expect_same_trending(query) }
  })
}

// Here "x" also gets promotions. Its tags are merged by their main tags, so both take each merge.
test "promotions change no count, trend or growth, and synonyms agree on a main tag" (seed: u64) {
  set_time_limit(120s)
  with_server(() => {
    var rng = random.new(seed)
    make_known(["x", "y"].flat_map(world => List.filled_by(tag_count, tag => "{world}{tag}")))
    for step in 0..30 {
      wait(if step == 15 { day } else { 5m })
      post_in_both(edit rng, is_spam: false)
      (tag, target) = (rng.below(tag_count), rng.below(tag_count))
      action = ["merge", "merge", "nest", "unnest"][rng.below(4)]
      statuses = ["x", "y"].map(world => {
        name: Text = if action == "merge" { main_tag("{world}{tag}") } else { "{world}{tag}" }
        decision(action, name, "{world}{target}").send().status()
      })

      expect statuses[0] == statuses[1]
      _ = promotion("x{rng.below(tag_count)}").send()
    }

    for tag in 0..tag_count {
      expect both_counts("x{tag}") == both_counts("y{tag}")
      expect_same_report("/trend", tag)
      for period in ["", "from=2027-03-02", "to=2027-03-01"] {
        expect_same_report("/growth", tag, period)
      }

      leader = main_tag("x{tag}")
      expect refusal(preview("x{tag}", leader)) == "409 already_synonyms"
      for other in 0..tag_count {
        expect (main_tag("x{other}") == leader) == (main_tag("y{other}") == main_tag("y{tag}"))
      }
    }
  })
}
