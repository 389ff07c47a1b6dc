// These tests run the real server on a simulated network, disk and clock, which starts on
// 2027-03-01 just after 09:00 UTC.
import random { Rng }
import time
import server/scenarios { day, kill, move_clock, run_command, start, wait }
import ./model { Growth, Link, tag_count }
import ./scenes/helpers/random_picks {
  few_tags, moment_of, one_of_few, random_date, random_link, random_tags,
}
import ./scenes/helpers/reports {
  Measure, both_counts, counts, decision_dates, decisions_ahead, growth_in, growth_of, main_tag,
  preview, report, stories_under, trending, trending_tags,
}
import ./scenes/helpers/requests {
  Marked, archive, decide, decision, make_known, mark, marking, promote, promotion, publication,
  publish, refusal, removal, restoration, retag, retagging, thank, thanks,
}
import ./scenes/helpers/times { noon_on }

with scenarios

const tokens = [
  "ARCHIVE_TOKENS=archive:token-of-the-archive",
  "VOLUNTEER_TOKENS=vera:token-of-the-vera,walt:token-of-the-walt",
]

pub fn with_server(scene: fn()) { scenarios.run(main, settings: tokens, scene) }

// The release at 62e59ff saved this on 2027-01-09. Story 1 is tagged U+200B. Story 2 was tagged
// Angst, then thanked with a date 50 s ahead, and then also tagged Humor with a date 10 s ahead.
const older_data = embed "older_data/"

pub fn with_older_data(scene: fn()) {
  paths = older_data.map(file => "data/{file.0}")
  files = List.filled_by(paths.size, i => (paths[i][..], older_data[i].1[..]))
  scenarios.run(main, settings: tokens, files: files, scene)
}

test "the server won't start if a volunteer shares the archive's name or token" {
  shared = each("archive:token-of-the-vera", "vera:token-of-the-archive")
  scenarios.run(main, autostart: false, settings: [tokens[0], "VOLUNTEER_TOKENS={shared}"], () => {
    expect run_command("").exit_code == 2
  })
}

// The `decisions_ahead` of each kind of report, all of which have to agree.
fn reported_ahead(tag: Str) -> Int? {
  found = decisions_ahead(archive().get("/trending"))
  for reply in [
    counts(tag),
    counts(tag, "arrangement=0"),
    report("/trend", tag),
    report("/growth", tag),
  ] {
    expect decisions_ahead(reply) == found
  }

  found
}

test "reports say that decisions are dated ahead, until the clock has passed them" {
  with_server(() => {
    move_clock(365 * day)
    expect decision("nest", "Fluff", "Moods").send().body == `{"arrangement":1}`
    move_clock(-365 * day)
    expect decision("nest", "Kirk/Spock", "Star Trek").send().body
      == `{"arrangement":2,"decisions_ahead":2}`
    for story in ["s1", "s2"] { publish(story, ["Kirk/Spock"]) }
    expect stories_under("Star Trek") == 2 and growth_of("Star Trek") == Growth {}
    expect reported_ahead("Star Trek") == 2

    kill()
    start([])
    expect reported_ahead("Star Trek") == 2
    move_clock(365 * day)
    expect reported_ahead("Star Trek") is none
  })
}

test "a decision that's less than a minute ahead isn't reported" {
  with_server(() => {
    decide("nest", "a", "b")
    move_clock(-30s)
    expect reported_ahead("a") is none
    move_clock(-1h)
    expect reported_ahead("a") == 1
  })
}

test "a decision's reply goes by the same clock as the reports, and a retry gets the first reply" {
  with_server(() => {
    move_clock(90s)
    decide("nest", "a", "b")
    move_clock(-90s)
    decide("nest", "b", "c")
    move_clock(50s)
    expect decisions_ahead(decision("nest", "c", "d").send()) is none

    // The store's clock stands still through this step.
    move_clock(-50s)
    unnesting = decision("unnest", "a", "b").with_key("key")
    first = unnesting.send()
    expect decisions_ahead(first) == 4 and reported_ahead("a") == 4
    wait(2m)
    expect unnesting.send().body == first.body and reported_ahead("a") is none
  })
}

test "decisions keep their wrong date after the clock has caught up" {
  with_server(() => {
    move_clock(3 * day)
    decide("nest", "a", "broad")
    move_clock(-3 * day)
    publish("undated", ["a"])
    publish("dated", ["a"], Clock.now())
    expect trending() == [("a", 2, 0), ("broad", 1, 0)]

    move_clock(4 * day)
    expect reported_ahead("broad") is none
      and growth_of("broad") == Growth { new: 1, reorganization: 1, after: 2 }
    expect stories_under("broad", "arrangement=2027-03-03") == 0
    expect growth_of("broad", :stories, "to=2027-03-03").after == 0
    expect growth_of("broad", :stories, "from=2027-03-04&to=2027-03-04")
      == Growth { reorganization: 2, after: 2 }
  })
}

fn expect_same_report(path: Str, tag: Int, query: Str = "") {
  expect report(path, "x{tag}", query).body.replace(`"x`, `"y`)
    == report(path, "y{tag}", query).body
}

// The tags "x0", "x1"… have to be listed just as "y0", "y1"… are.
fn expect_same_trending(query: Str) {
  listed = trending(query).map(((tag, recent, previous)) => "{tag} {recent}/{previous}")
  expect listed.filter_map(row => row.strip_prefix("x"))
    == listed.filter_map(row => row.strip_prefix("y"))
}

// This doesn't use the model. The tags "x0", "x1"… get one merge more than "y0", "y1"…, and
// otherwise the same stories and decisions.
test "once a merge is undone, nothing shows that it was made" (seed: u64) {
  set_time_limit(120s)
  with_server(() => {
    var rng = random.new(seed), nested = List<Link>()
    for world in ["x", "y"] {
      publish(world, List.filled_by(tag_count, tag => "{world}{tag}"))
    }

    decide("merge", "x0", "x1")
    for step in 0..20 {
      if step == 8 { wait(day) }
      link = random_link(edit rng)
      action = if link.is_merge { "merge" } else { "nest" }
      if decision(action, "x{link.tag}", "x{link.target}").send().status() == 201 {
        decide(action, "y{link.tag}", "y{link.target}")
        if not link.is_merge { nested.push(link) }
      }

      // Without the merge, the tag may be a main tag already.
      promoted = rng.below(tag_count)
      if rng.below(2) == 0 and promotion("x{promoted}").send().status() == 201 {
        if main_tag("y{promoted}") != "y{promoted}" { _ = promote("y{promoted}") }
      }

      if rng.below(4) == 0 and not nested.is_empty() {
        undone = nested.swap_remove(rng.below(nested.size))
        for world in ["x", "y"] {
          decide("unnest", "{world}{undone.tag}", "{world}{undone.target}")
        }
      }

      tags = random_tags(edit rng)
      for world in ["x", "y"] {
        publish("{world}{step}", tags.map(tag => "{world}{tag}"))
        thank("{world}{step / 2}", "r{step}")
      }
    }

    decide("separate", "x0", "x1")
    for tag in 0..tag_count {
      expect_same_report("/counts", tag)
      for measure in Measure.all {
        growth = growth_of("x{tag}", measure)
        expect growth == growth_of("y{tag}", measure)
          and growth.restored == 0
          and growth.removed == 0
      }
    }

    for query in ["by=stories", "by=thanks", "from=2027-03-02", "from=2027-03-02&by=thanks"] {
      expect_same_trending(query)
    }
  })
}

type EventKind = publication | retagging | thanks

// Posts the same random event for the worlds "x" and "y", which have to get the same reply. With
// `is_spam`, it's for a story or from a reader that only "x" has.
fn post_in_both(edit rng: Rng, is_spam: Bool) {
  kind = [EventKind.publication, :retagging, :thanks, :thanks][rng.below(4)]
  is_from_bot = is_spam and kind is :thanks and rng.below(3) > 0
  story = if is_spam and not is_from_bot { "spam" } else { "{rng.below(4)}" }
  reader = if is_from_bot { "bot" } else { "{rng.below(4)}" }
  (tags, is_dated, date) = (random_tags(edit rng), rng.below(3) == 0, random_date(edit rng))
  at: Moment? = if is_dated { moment_of(date) } else { none }
  var replies = List<(Int, Text)>()
  for world in ["x", "y"] {
    if is_spam and world == "y" { break }
    (id, names) = ("{world}{story}", tags.map(tag => "{world}{tag}"))
    post = match kind {
      :publication => publication(id, names, at)
      :retagging => retagging(id, names, at)
      :thanks => thanks(id, "{world}{reader}", at)
    }

    reply = post.send()
    replies.push((reply.status(), reply.body))
  }

  expect is_spam or replies[0] == replies[1]
}

// Here "x" also gets spam that's marked in the end, and removals and marks that are then undone.
test "marked spam, a restored story and a cleared mark leave no trace" (seed: u64) {
  set_time_limit(120s)
  with_server(() => {
    var rng = random.new(seed)
    make_known(["x", "y"].flat_map(world => List.filled_by(tag_count, tag => "{world}{tag}")))
    second_day = "from=2027-03-02&to=2027-03-02"
    queries = ["by=stories", "by=thanks", second_day, "{second_day}&by=thanks"]
    for step in 0..48 {
      wait(if step == 24 { day } else { 5m })
      post_in_both(edit rng, is_spam: false)
      (link, name) = (random_link(edit rng), "x{rng.below(4)}")
      match rng.below(6) {
        0 => for world in ["x", "y"] {
          action = if link.is_merge { "merge" } else { "nest" }
          _ = decision(action, "{world}{link.tag}", "{world}{link.target}").send()
        }
        1 | 2 => post_in_both(edit rng, is_spam: true)
        3 => _ = marking(Marked.all[rng.below(2)], name, rng.below(2) == 0).send()
        4 => _ = restoration(name).send()
        else => {
          // A removal never puts a tag on the trending list.
          listed = queries.map(query => trending_tags(query))
          _ = removal(name).send()
          for i, query in queries { expect trending_tags(query).all(tag => listed[i].has(tag)) }
        }
      }
    }

    _ = marking(:story, "xspam", true).send()
    mark(:reader, "xbot")
    for number in 0..4 {
      _ = restoration("x{number}").send()
      for marked in Marked.all { _ = marking(marked, "x{number}", false).send() }
    }

    // Growth keeps a removal's history, but not for a period that has both it and its restoration.
    for tag in 0..tag_count {
      for path in ["/counts", "/trend", "/growth"] { expect_same_report(path, tag) }
      expect_same_report("/counts", tag, "arrangement=0")
    }

    for query in queries { expect_same_trending(query) }
  })
}

// Here "x" also gets promotions. Its tags are merged by their main tags, so both take each merge.
test "promotions change no count, trend or growth, and synonyms agree on a main tag" (seed: u64) {
  set_time_limit(120s)
  with_server(() => {
    var rng = random.new(seed)
    make_known(["x", "y"].flat_map(world => List.filled_by(tag_count, tag => "{world}{tag}")))
    for step in 0..30 {
      wait(if step == 15 { day } else { 5m })
      post_in_both(edit rng, is_spam: false)
      (tag, target) = (rng.below(tag_count), rng.below(tag_count))
      action = ["merge", "merge", "nest", "unnest"][rng.below(4)]
      statuses = ["x", "y"].map(world => {
        name: Text = if action == "merge" { main_tag("{world}{tag}") } else { "{world}{tag}" }
        decision(action, name, "{world}{target}").send().status()
      })

      expect statuses[0] == statuses[1]
      _ = promotion("x{rng.below(tag_count)}").send()
    }

    for tag in 0..tag_count {
      expect both_counts("x{tag}") == both_counts("y{tag}")
      expect_same_report("/trend", tag)
      for period in ["", "from=2027-03-02", "to=2027-03-01"] {
        expect_same_report("/growth", tag, period)
      }

      leader = main_tag("x{tag}")
      expect refusal(preview("x{tag}", leader)) == "409 already_synonyms"
      for other in 0..tag_count {
        expect (main_tag("x{other}") == leader) == (main_tag("y{other}") == main_tag("y{tag}"))
      }
    }
  })
}

// This doesn't use the model either. No two of the clock's settings are within seconds of a minute
// apart, so it doesn't matter how long a request takes.
test "however the clock jumps, no report leaves out a decision in silence" (seed: u64) {
  set_time_limit(120s)
  with_server(() => {
    var rng = random.new(seed)
    for tag in few_tags { publish(tag, [tag], noon_on("2020-01-01")) }
    base = Clock.now() + 1m
    offsets = [0s, 28s, 56s, 63s, 91s, 119s, 126s, 1h, day, 365 * day]
    for step in 0..20 {
      if step == 12 { start([]) }
      now = base + offsets[rng.below(if step < 8 { 7 } else { offsets.size })]
      move_clock(now - Clock.now())
      action = ["merge", "separate", "nest", "unnest"][rng.below(4)]
      decided = decision(action, one_of_few(edit rng), one_of_few(edit rng)).send()
      ahead = decision_dates().count(at => at - now > 1m)
      expected: Int? = if ahead == 0 { none } else { ahead }
      tag = one_of_few(edit rng)
      expect reported_ahead(tag) == expected
      if decided.status() == 201 { expect decisions_ahead(decided) == expected }

      // With no warning, the reports that go by date agree with today's counts.
      if decisions_ahead(counts(tag)) is none {
        growth = growth_of(tag)
        expect growth.after == stories_under(tag) and growth.restored == 0 and growth.removed == 0
        by_date = counts(tag, "arrangement={time.date(now)}")
        expect by_date.body == counts(tag).body
      }
    }
  })
}

// Adds to `had` how much `post` raises each tag's count.
fn watch(edit had: Map<Text, Int>, measure: Measure, post: fn()) {
  before = few_tags.map(tag => counts(tag).int_at(measure.name))
  post()
  for i, tag in few_tags {
    had.get_or_insert(tag, 0) += counts(tag).int_at(measure.name) - before[i]
  }
}

// Makes or undoes a nesting, or now and then proposes a merge. It never separates.
fn rearrange(edit rng: Rng) {
  (tag, target) = (one_of_few(edit rng), one_of_few(edit rng))
  if rng.below(20) == 0 {
    _ = decision("merge", tag, target).send()
  } else if decision("unnest", tag, target).send().status() != 201 {
    _ = decision("nest", tag, target).send()
  }
}

fn refile(edit rng: Rng, story: Str) {
  if rng.below(5) > 0 { return rearrange(edit rng) }
  retag(story, [one_of_few(edit rng), one_of_few(edit rng)])
}

test "however a story is refiled, a tag that it's under keeps just what it had as new" (seed: u64) {
  set_time_limit(120s)
  with_server(() => {
    var rng = random.new(seed), had_stories = Map<Text, Int>(), had_thanks = Map<Text, Int>()
    make_known(few_tags)
    for _ in 0..6 { rearrange(edit rng) }
    watch(edit had_stories, :stories, () => publish("s1", [one_of_few(edit rng)]))
    for round in 0..6 {
      watch(edit had_thanks, :thanks, () => thank("s1", "r{round}"))
      for _ in 0..3 { refile(edit rng, "s1") }
      for tag in few_tags {
        growth = report("/growth", tag)
        expect (growth_in(growth, :stories).new, growth_in(growth, :thanks).new)
          == if stories_under(tag) == 1 { (had_stories[tag], had_thanks[tag]) } else { (0, 0) }
      }
    }
  })
}

test "however stories are refiled, a tag only trends if it had more than the day before" (
  seed: u64,
) {
  set_time_limit(120s)
  with_server(() => {
    var rng = random.new(seed), had = List.filled(2, Map<Text, Int>())
    measure = Measure.all[rng.below(2)]
    make_known(few_tags)
    for (tag, target) in [("a", "c"), ("b", "c"), ("c", "d"), ("b", "d")] {
      decide("nest", tag, target)
    }

    for number in 0..12 {
      is_second_day = number >= 4
      if number == 4 { wait(day) }
      watch(edit had[if is_second_day { 1 } else { 0 }], measure, () => {
        publish("s{number}", [one_of_few(edit rng)])
        thank("s{rng.below(number + 1)}", "r{number}")
      })

      for _ in 0..(if is_second_day { 3 } else { 1 }) {
        story = "s{rng.below(number + 1)}"
        refile(edit rng, story)
        if not is_second_day { continue }
        for (tag, recent, previous) in trending("by={measure}&from=2027-03-02") {
          expect had[0][tag] <= previous < recent <= had[1][tag]
        }
      }
    }
  })
}
