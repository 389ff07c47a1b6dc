// A short check of the built server, on real sockets and files: the largest request, a hierarchy
// with too many paths to follow one by one, a link below it that's often remade, and a restart
// after a kill.
import exec
import json { Json }
import settings
import web

const archive_token = "token-of-the-archive"
const volunteer_token = "token-of-the-volunteer"
const layers = 200
const remakings = 200

data Counts is Json { stories: Int, thanks: Int }
data Listed is Json { tag: Text }
data Trending is Json { tags: List<Listed> }
data Preview is Json { changes: List<Listed> }

// Starts the server, and waits until it says that it's ready.
fn start() -> exec.Child {
  program = settings.program("PROGRAM") else panic("PROGRAM isn't set")
  options = exec.Start {
    output: :pipe,
    overrides: exec.any_environment(),
    env: [
      exec.Variable { name: "ARCHIVE_TOKENS", value: "archive:{archive_token}" },
      exec.Variable { name: "VOLUNTEER_TOKENS", value: "vera:{volunteer_token}" },
    ],
  }

  :started(server) = exec.start(program, options) else panic("the server didn't start")
  if Exec.stream(server, :output)?.next() is none { panic("the server didn't start") }
  server
}

fn client(token: Str) -> web.Client {
  url = settings.url("URL") else panic("URL isn't set")
  web.Client { site: web.site(url), auth: web.bearer_from_secret(copy token, url) }
}

fn decide(volunteer: web.Client, action: Str, tag: Str, target: Str) {
  body = json.object().put("action", action).put("tag", tag).put("target", target)
  _ = volunteer.post("/decisions", :json(body.finish()))
}

fn main() {
  var server = start()
  (archive, volunteer) = (client(archive_token), client(volunteer_token))

  // Each layer doubles the number of paths from the bottom to the top.
  for layer in 0..layers {
    for side in ["left", "right"] {
      decide(volunteer, "nest", "layer{layer}", "{side}{layer}")
      decide(volunteer, "nest", "{side}{layer}", "layer{layer + 1}")
    }
  }

  // The most tags, each with the longest name.
  tags = List.filled_by(200, i => i.zero_pad(3) + "🚀".repeat(197))
  decide(volunteer, "nest", tags[199], "layer0")
  story = "s".repeat(200)
  _ = archive.post(
    "/publications",
    :json(json.object().put("story", story).put("tags", tags).finish()),
  )
  _ = archive.post(
    "/thanks",
    :json(json.object().put("story", story).put("reader", story).finish()),
  )

  // Every tag in the hierarchy has to keep the story as new, though its only link there is remade.
  for _ in 0..remakings {
    for action in ["unnest", "nest"] { decide(volunteer, action, tags[199], "layer0") }
  }

  _ = exec.stop(server, :kill, 0s)
  server = start()
  for tag in [tags[0], "layer{layers}"] {
    if archive.get_json<Counts>("/counts?tag={tag}") != (Counts { stories: 1, thanks: 1 }) {
      panic("the story doesn't count exactly once")
    }
  }

  hierarchy_size = 3 * layers + 1
  if archive.get_json<Trending>("/trending?limit=1000").tags.size != tags.size + hierarchy_size {
    panic("not every tag over the story is trending")
  }

  preview = volunteer.get_json<Preview>("/merge-preview?tag=new&target=layer0")
  if preview.changes != [Listed { tag: "new" }] { panic("the preview is wrong") }
  _ = archive.get("/trend?tag=layer0&from=2000-01-01&to=2099-12-31")
  _ = archive.get("/growth?tag=layer{layers}&from=0000-01-01&to=9999-12-31")
  _ = archive.get("/trending?by=thanks&from=0000-01-01&to=9999-12-31")
  if exec.stop(server, :term, 10s) is not :exited(0) { panic("the server didn't stop cleanly") }
}
