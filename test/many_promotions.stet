// A tag has a long chain of synonyms, and every one of them is promoted. No report may then walk
// the chain once for each, and the main tags have to outlast a kill and a separation.
import exec
import json { Json }
import web
import ./service { decide }

const synonyms = 1000

data Counts is Json { main_tag: Text, stories: Int }
data Listed is Json { tag: Text }
data Trending is Json { tags: List<Listed> }
data Preview is Json { main_tag: Text, changes: List<Listed> }

// Every name is as long as one may be.
fn name(number: Int) -> Text { number.zero_pad(200) }

fn check_counts(volunteer: web.Client, tag: Int, main_tag: Int, stories: Int) {
  if volunteer.get_json<Counts>("/counts?tag={name(tag)}")
      != (Counts { main_tag: name(main_tag), stories }) {
    panic("the counts are wrong")
  }
}

fn main() {
  var server = service.start()
  (archive, volunteer) = (service.archive(), service.volunteer())
  for tag in 1..synonyms { decide(volunteer, "merge", name(tag - 1), name(tag)) }
  started = Clock.monotonic()
  for tag in 0..synonyms {
    promotion = json.object().put("action", "promote").put("tag", name(tag))
    _ = volunteer.post("/decisions", :json(promotion.finish()))
    story = json.object().put("story", "{tag}").put("tags", [name(tag)])
    _ = archive.post("/publications", :json(story.finish()))
  }

  // Each promotion walked the chain, so this limit suits a slow machine too.
  limit = (Clock.monotonic() - started) / 20 + 1s
  _ = exec.stop(server, :kill, 0s)
  server = service.start()
  restarted = Clock.monotonic()
  (last, half) = (synonyms - 1, synonyms / 2)
  check_counts(volunteer, 0, main_tag: last, stories: synonyms)
  preview = volunteer.get_json<Preview>("/merge-preview?tag=new&target={name(0)}")
  if preview != (Preview { main_tag: name(last), changes: [Listed { tag: "new" }] })
      or volunteer.get_json<Trending>("/trending").tags != [Listed { tag: name(last) }] {
    panic("a report has the wrong main tag")
  }

  if Clock.monotonic() - restarted > limit { panic("the reports took over {limit}") }

  decide(volunteer, "separate", name(half - 1), name(half))
  check_counts(volunteer, 0, main_tag: half - 1, stories: half)
  check_counts(volunteer, half, main_tag: last, stories: half)
  service.stop(server)
}
