// An author may retag a story as often as they like, and that mustn't hold up everyone's reports.
import json
import web
import ./service

const retaggings = 600
const most_tags = 200

fn post_tags(archive: web.Client, path: Url, story: Str, round: Int) {
  tags = List.filled_by(most_tags, i => "tag {round}-{i}")
  _ = archive.post(path, :json(json.object().put("story", story).put("tags", tags).finish()))
}

fn main() {
  server = service.start()
  archive = service.archive()
  started = Clock.monotonic()
  post_tags(archive, "/publications", "s1", 0)
  for round in 1..=retaggings { post_tags(archive, "/retaggings", "s1", round) }

  // A report should take about as long as reading its data, which is far less than posting it.
  // So this limit suits a slow machine too.
  limit = Clock.monotonic() - started + 2s
  asked = Clock.monotonic()
  _ = archive.get("/trending")
  taken = Clock.monotonic() - asked
  if taken > limit { panic("the trending list took {taken}") }
  service.stop(server)
}
