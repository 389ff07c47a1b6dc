// Random histories that run on the server and on the model in src/model.tests, which have to agree.
import json
import random { Rng }
import time
import server/scenarios { kill, move_clock, start, wait }
import ../main { with_server }
import ../model { Event, Link, Model, Tagging, one_day, one_minute, tag_count }
import ./helpers/random_picks {
  moment_of, quarter_day, random_date, random_link, random_tags, time_now,
}
import ./helpers/reports {
  Measure, counts, decisions_ahead, growth_in, growth_of, preview, report, stories_under, trending,
  trending_tags,
}
import ./helpers/requests {
  Post, archive, decide, decision, make_known, marking, promote, promotion, publication, publish,
  refusal, removal_or_restoration, retag, retagging, thank, thanks,
}

with scenarios

fn tag_name(tag: Int) -> Text { "t{tag}" }

// The steps of a history

// Posts an event with a random date, or with none, and then it happens at `undated`. Returns none
// if it was before `earliest`.
fn post_event(
  edit rng: Rng,
  plain: Model,
  undated: Int,
  earliest: Int,
  post_dated: fn(Moment?) -> Post,
) -> Event? {
  (is_dated, posted) = (rng.below(3) == 0, time_now())
  at = if is_dated { random_date(edit rng) } else { undated }
  post = post_dated(if is_dated { moment_of(at) } else { none })
  accepted = if post.path == "/thanks" { 200 } else { 204 }
  expect post.send().status() == if at < earliest { 409 } else { accepted }
  if at < earliest { return none }
  version = if is_dated { plain.version_before(at) } else { plain.latest() }
  Event { at, version, posted }
}

// Publishes the story with this number, or if it's published, retags or thanks it.
fn post_random_event(edit rng: Rng, edit plain: Model, number: Int) {
  id = "s{number}"
  tags = random_tags(edit rng)
  names = tags.map(tag => tag_name(tag))
  story = plain.stories.get(number) else {
    published = post_event(
      edit rng,
      plain,
      time_now(),
      -model.never_yet,
      at => publication(id, names, at),
    ) else return
    return plain.stories.push(model.Story {
      published,
      taggings: [Tagging { at: published.at, tags }],
    })
  }

  is_retagging = rng.below(3) == 0
  (undated, earliest) = (story.time_of_undated(is_retagging, time_now()), story.published.at)
  if is_retagging {
    event =
      post_event(edit rng, plain, undated, earliest, at => retagging(id, names, at)) else return
    plain.stories[number].taggings.push(Tagging { at: event.at, tags })
  } else {
    reader = rng.below(6)
    event =
      post_event(edit rng, plain, undated, earliest, at => thanks(id, "r{reader}", at)) else return
    thanked = Event { ..event, earlier_taggings: story.taggings.size }
    _ = plain.stories[number].thanks.get_or_insert(reader, thanked)
  }
}

// Removes or restores the story with this number, or makes or clears a mark on it or on a reader.
fn post_random_takedown(edit rng: Rng, edit plain: Model, number: Int) {
  story = plain.stories.get(number) else return
  is_spam = rng.below(3) == 0
  match rng.below(5) {
    0 => {
      expect marking(:story, "s{number}", is_spam).send().status() == 204
      plain.stories[number].is_spam = is_spam
    }
    1 => {
      reader = rng.below(6)
      is_marked = plain.spam_readers.has(reader)
      expect marking(:reader, "r{reader}", not is_marked).send().status() == 204
      if is_marked {
        _ = plain.spam_readers.swap_remove(reader)
      } else {
        plain.spam_readers.add(reader)
      }
    }
    else => {
      is_removed = rng.below(2) == 0
      undated = story.time_of_undated_change(time_now())
      event = post_event(
        edit rng,
        plain,
        undated,
        story.published.at,
        at => removal_or_restoration(is_removed, "s{number}", at),
      ) else return

      plain.stories[number].changes.push(model.Change { at: event.at, is_removed })
    }
  }
}

fn random_story(edit rng: Rng, plain: Model) -> Int {
  if rng.below(3) == 0 { plain.stories.size } else { rng.below(plain.stories.size + 1) }
}

fn post_random_decision(edit rng: Rng, edit plain: Model) {
  links = plain.links(plain.latest())
  if rng.below(4) == 0 and rng.choice(links) is some(link) {
    decide(
      if link.is_merge { "separate" } else { "unnest" },
      tag_name(link.tag),
      tag_name(link.target),
    )
    return plain.toggle(link, time_now())
  }

  link = random_link(edit rng)
  if link.is_merge { check_preview(plain, link) }
  end = (time_now() / one_day + 1) * one_day
  lists = [("from={time.date(Clock.now())}", false, 1), ("by=thanks", true, 7)]
  listed = lists.map(((query, _, _)) => trending_tags(query))
  earlier = plain.latest()
  reply = decision(
    if link.is_merge { "merge" } else { "nest" },
    tag_name(link.tag),
    tag_name(link.target),
  ).send()
  expect reply.status() == if plain.may_add(link) { 201 } else { 409 }
  if reply.status() == 201 { plain.toggle(link, time_now()) }

  // A merge or a nesting only puts a tag on the trending list by bringing back events that it had.
  for i, (query, of_thanks, days) in lists {
    now_listed = trending_tags(query)
    for tag in 0..tag_count {
      if listed[i].has(tag_name(tag)) or not now_listed.has(tag_name(tag)) { continue }
      earned = [earlier, plain.latest()].map(version => {
        plain.earned(version, tag, of_thanks, end - days * one_day, end, model.never_yet)
      })

      expect earned[1] > earned[0]
    }
  }
}

fn post_random_promotion(edit rng: Rng, edit plain: Model) {
  (tag, earlier) = (rng.below(tag_count), plain.latest())
  if plain.is_main(earlier, tag) {
    expect refusal(promotion(tag_name(tag)).send()) == "409 already_main"
    return
  }

  expect promote(tag_name(tag)) == earlier + 1
  expect archive().get("/decisions?after={earlier}").text_at("decisions.0.target")
    == tag_name(plain.main_tags(earlier)[tag])
  plain.promote(tag, time_now())
}

// Comparing the reports

fn Model.counts_json(self, links: [Link], tag: Int) -> Text {
  json.object()
    .put("stories", @count(links, tag, false))
    .put("thanks", @count(links, tag, true))
    .finish()
}

fn check_preview(plain: Model, merge: Link) {
  links = plain.links(plain.latest())
  reply = preview(tag_name(merge.tag), tag_name(merge.target))
  expect reply.status() == if plain.may_add(merge) { 200 } else { 409 }
  if reply.status() != 200 { return }
  expect reply.text_at("main_tag") == tag_name(plain.main_tags(plain.latest())[merge.target])
  var changes = List<Text>()
  for tag in 0..tag_count {
    (before, after) = (plain.counts_json(links, tag), plain.counts_json(links + [merge], tag))
    if plain.is_main(plain.latest(), tag) and before != after {
      changes.push("\{\"tag\":\"t{tag}\",\"before\":{before},\"after\":{after}}")
    }
  }

  expect reply.json_at("changes") == "[{changes.join(",")}]"
}

fn check_reports(edit rng: Rng, plain: Model) {
  version = if rng.below(2) == 0 { plain.latest() } else { rng.below(plain.latest() + 1) }
  links = plain.links(version)
  from = ((time_now() + one_minute) / one_day - rng.below(3)) * one_day
  end = from + (1 + rng.below(2)) * one_day
  period = "from={time.date(moment_of(from))}&to={time.date(moment_of(end - 1))}"
  for measure in Measure.all {
    of_thanks = measure is :thanks
    for tag in 0..tag_count {
      counted = counts(tag_name(tag), "arrangement={version}")
      expect counted.int_at(measure.name) == plain.count(links, tag, of_thanks)
      expect counted.text_at("main_tag") == tag_name(plain.main_tags(version)[tag])
      trend = report("/trend", tag_name(tag), "arrangement={version}&{period}")
      expect trend.int_at("days.0.{measure}")
        == plain.count(links, tag, of_thanks, from, from + one_day)
      growth = report("/growth", tag_name(tag), period)
      expect growth_in(growth, measure) == plain.growth(tag, of_thanks, from, end)
      for reply in [counted, trend, growth] {
        expect decisions_ahead(reply) == plain.decisions_ahead(time_now())
      }
    }

    expect trending("by={measure}&arrangement={version}&{period}")
      == plain.trending(version, of_thanks, from, end).map(row => (tag_name(row.0), row.1, row.2))
  }
}

// The histories

test "every report agrees with the model" (seed: u64) {
  set_time_limit(120s)
  with_server(() => {
    make_known(List.filled_by(tag_count, tag => tag_name(tag)))
    wait(5m)  // so that no step shares its minute with a dated event
    var rng = random.new(seed), plain = Model {}
    for step in 1..=80 {
      wait(if rng.below(10) == 0 { 12h } else { 10m })
      if rng.below(3) == 0 {
        post_random_decision(edit rng, edit plain)
      } else {
        story = random_story(edit rng, plain)
        post_random_event(edit rng, edit plain, story)
      }

      if rng.below(2) == 0 {
        // The oldest stories get most of these, so that they're often down at a period's start.
        story = rng.below(rng.below(plain.stories.size + 1) + 1)
        post_random_takedown(edit rng, edit plain, story)
      }

      if rng.below(4) == 0 { post_random_promotion(edit rng, edit plain) }
      if step % 20 == 0 { check_reports(edit rng, plain) }
    }
  })
}

// Each burst comes just before a quarter of a day, so its events may be dated ahead, even into the
// next day. It's all in one millisecond, since the store's clock stands still while the machine's
// steps back a little. Now and then the clock is set back by hours between two bursts.
test "every report agrees with the model, for bursts of requests on an unsteady clock" (seed: u64) {
  set_time_limit(120s)
  with_server(() => {
    make_known(List.filled_by(tag_count, tag => tag_name(tag)))
    var rng = random.new(seed), plain = Model {}, quarter = 20
    for burst in 1..=6 {
      quarter += if rng.below(4) == 0 { -1 } else { 1 + rng.below(2) }
      move_clock(moment_of(quarter * quarter_day) - 10s - Clock.now())
      story = rng.below(plain.stories.size + 1)
      for _ in 0..8 {
        if rng.below(4) == 0 {
          post_random_decision(edit rng, edit plain)
        } else {
          post_random_event(edit rng, edit plain, story)
        }

        if rng.below(3) == 0 { post_random_takedown(edit rng, edit plain, story) }
        if rng.below(4) == 0 { post_random_promotion(edit rng, edit plain) }
        move_clock(-1s)
      }

      if burst % 3 == 0 { check_reports(edit rng, plain) }
    }
  })
}

// One story's posts come seconds apart, around midnight. Most are dated up to a minute either way,
// to the nearest ten seconds, so they often tie, or fall between another's posting and its date.
test "every report agrees with the model, for posts that are dated around each other" (seed: u64) {
  set_time_limit(120s)
  with_server(() => {
    make_known(List.filled_by(tag_count, tag => tag_name(tag)))
    var rng = random.new(seed)
    wait(moment_of(5 * one_day - 38_500) - Clock.now())
    published = Event { at: 5 * one_day - 10_000 * (1 + rng.below(10)), version: 0, posted: 0 }
    publish("1", ["t0"], moment_of(published.at))
    var story = model.Story { published, taggings: [Tagging { at: published.at, tags: [0] }] }
    for step in 0..24 {
      wait(1s * rng.below(5))
      (posted, is_retagging, is_dated) = (time_now(), rng.below(2) == 0, rng.below(4) > 0)
      date = max(published.at, (posted / 10_000 + rng.below(9) - 3) * 10_000)
      at = if is_dated { date } else { story.time_of_undated(is_retagging, posted) }
      sent: Moment? = if is_dated { moment_of(at) } else { none }
      if is_retagging {
        tag = rng.below(tag_count)
        retag("1", [tag_name(tag)], sent)
        story.taggings.push(Tagging { at, tags: [tag] })
        expect stories_under(tag_name(story.tags_before(model.never_yet)[0])) == 1
      } else {
        thank("1", "r{step}", sent)
        story.thanks[step] = Event { at, version: 0, posted, earlier_taggings: story.taggings.size }
      }
    }

    // With every tag in the end, each earns just the thanks that it had.
    wait(5m)
    kill()
    start([])
    every_tag = List.filled_by(tag_count, tag => tag)
    retag("1", every_tag.map(tag => tag_name(tag)))
    story.taggings.push(Tagging { at: time_now(), tags: every_tag })
    plain = Model { stories: [story] }
    for tag in every_tag {
      expect growth_of(tag_name(tag), :thanks) == plain.growth(tag, true, 0, 6 * one_day)
    }

    check_reports(edit rng, plain)
  })
}
