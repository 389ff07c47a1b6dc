// Stories are retagged and their tags rearranged at random. These tests use no model, and learn
// what a tag had by watching its count as each event is posted.
import random { Rng }
import server/scenarios { day, wait }
import ../main { with_server }
import ./helpers/random_picks { few_tags, one_of_few }
import ./helpers/reports { Measure, counts, growth_in, report, stories_under, trending }
import ./helpers/requests { decide, decision, make_known, publish, retag, thank }

with scenarios

// Adds to `had` how much `post` raises each tag's count.
fn watch(edit had: Map<Text, Int>, measure: Measure, post: fn()) {
  before = few_tags.map(tag => counts(tag).int_at(measure.name))
  post()
  for i, tag in few_tags {
    had.get_or_insert(tag, 0) += counts(tag).int_at(measure.name) - before[i]
  }
}

// Makes or undoes a nesting, or now and then proposes a merge. It never separates.
fn rearrange(edit rng: Rng) {
  (tag, target) = (one_of_few(edit rng), one_of_few(edit rng))
  if rng.below(20) == 0 {
    _ = decision("merge", tag, target).send()
  } else if decision("unnest", tag, target).send().status() != 201 {
    _ = decision("nest", tag, target).send()
  }
}

fn refile(edit rng: Rng, story: Str) {
  if rng.below(5) > 0 { return rearrange(edit rng) }
  retag(story, [one_of_few(edit rng), one_of_few(edit rng)])
}

test "however a story is refiled, a tag that it's under keeps just what it had as new" (seed: u64) {
  set_time_limit(120s)
  with_server(() => {
    var rng = random.new(seed), had_stories = Map<Text, Int>(), had_thanks = Map<Text, Int>()
    make_known(few_tags)
    for _ in 0..6 { rearrange(edit rng) }
    watch(edit had_stories, :stories, () => publish("s1", [one_of_few(edit rng)]))
    for round in 0..6 {
      watch(edit had_thanks, :thanks, () => thank("s1", "r{round}"))
      for _ in 0..3 { refile(edit rng, "s1") }
      for tag in few_tags {
        growth = report("/growth", tag)
        expect (growth_in(growth, :stories).new, growth_in(growth, :thanks).new)
          == if stories_under(tag) == 1 { (had_stories[tag], had_thanks[tag]) } else { (0, 0) }
      }
    }
  })
}

test "however stories are refiled, a tag only trends if it had more than the day before" (
  seed: u64,
) {
  set_time_limit(120s)
  with_server(() => {
    var rng = random.new(seed), had = List.filled(2, Map<Text, Int>())
    measure = Measure.all[rng.below(2)]
    make_known(few_tags)
    for (tag, target) in [("a", "c"), ("b", "c"), ("c", "d"), ("b", "d")] {
      decide("nest", tag, target)
    }

    for number in 0..12 {
      is_second_day = number >= 4
      if number == 4 { wait(day) }
      watch(edit had[if is_second_day { 1 } else { 0 }], measure, () => {
        publish("s{number}", [one_of_few(edit rng)])
        thank("s{rng.below(number + 1)}", "r{number}")
      })

      for _ in 0..(if is_second_day { 3 } else { 1 }) {
        story = "s{rng.below(number + 1)}"
        refile(edit rng, story)
        if not is_second_day { continue }
        for (tag, recent, previous) in trending("by={measure}&from=2027-03-02") {
          expect had[0][tag] <= previous < recent <= had[1][tag]
        }
      }
    }
  })
}
