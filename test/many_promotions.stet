// A tag has a long chain of synonyms, and every one of them is promoted. No report may then walk
// the chain once for each, and the main tags have to outlast a kill and a separation.
import web
import ./service { counts, decide, preview, promote, publish, trending }

const synonyms = 1000

// Every name is as long as one may be.
fn name(number: Int) -> Text { number.zero_pad(200) }

fn check_counts(volunteer: web.Client, tag: Int, main_tag: Int, stories: Int) {
  if service.main_tag(volunteer, name(tag)) != name(main_tag)
      or counts(volunteer, name(tag)).stories != stories {
    panic("the counts are wrong")
  }
}

fn main() {
  var server = service.start()
  (archive, volunteer) = (service.archive(), service.volunteer())
  for tag in 1..synonyms { decide(volunteer, "merge", name(tag - 1), name(tag)) }
  started = Clock.monotonic()
  for tag in 0..synonyms {
    promote(volunteer, name(tag))
    publish(archive, "{tag}", [name(tag)])
  }

  // Each promotion walked the chain, so this limit suits a slow machine too.
  limit = (Clock.monotonic() - started) / 20 + 1s
  server = service.kill_and_restart(server)
  restarted = Clock.monotonic()
  (last, half) = (synonyms - 1, synonyms / 2)
  check_counts(volunteer, 0, main_tag: last, stories: synonyms)
  previewed = preview(volunteer, "new", name(0))
  if previewed.main_tag != name(last)
      or previewed.changes.map(change => change.tag) != ["new"]
      or trending(volunteer).map(listed => listed.tag) != [name(last)] {
    panic("a report has the wrong main tag")
  }

  if Clock.monotonic() - restarted > limit { panic("the reports took over {limit}") }

  decide(volunteer, "separate", name(half - 1), name(half))
  check_counts(volunteer, 0, main_tag: half - 1, stories: half)
  check_counts(volunteer, half, main_tag: last, stories: half)
  service.stop(server)
}
