// How the scripts start the built server, and call it.
import exec
import json { Json }
import settings
import web

const archive_token = "token-of-the-archive"
const volunteer_token = "token-of-the-volunteer"

// Starts the server on the data in `folder`, and waits until it says that it's ready.
pub fn start(folder: Str = "data") -> exec.Child {
  program = settings.program("PROGRAM") else panic("PROGRAM isn't set")
  options = exec.Start {
    output: :pipe,
    overrides: exec.any_environment(),
    env: [
      exec.Variable { name: "DATA", value: folder },
      exec.Variable { name: "ARCHIVE_TOKENS", value: "archive:{archive_token}" },
      exec.Variable { name: "VOLUNTEER_TOKENS", value: "vera:{volunteer_token}" },
    ],
  }

  :started(server) = exec.start(program, options) else panic("the server didn't start")
  if Exec.stream(server, :output)?.next() is none { panic("the server didn't start") }
  server
}

pub fn stop(server: exec.Child) {
  if exec.stop(server, :term, 10s) is not :exited(0) { panic("the server didn't stop cleanly") }
}

fn client(token: Str) -> web.Client {
  url = settings.url("URL") else panic("URL isn't set")
  web.Client { site: web.site(url), auth: web.bearer_from_secret(copy token, url), timeout: 40s }
}

pub fn archive() -> web.Client { client(archive_token) }

pub fn volunteer() -> web.Client { client(volunteer_token) }

pub fn decide(caller: web.Client, action: Str, tag: Str, target: Str) {
  body = json.object().put("action", action).put("tag", tag).put("target", target)
  _ = caller.post("/decisions", :json(body.finish()))
}

pub fn publish(caller: web.Client, story: Str, tags: List<Text>) {
  body = json.object().put("story", story).put("tags", tags)
  _ = caller.post("/publications", :json(body.finish()))
}

pub fn thank(caller: web.Client, story: Str, reader: Str) {
  _ = caller.post(
    "/thanks",
    :json(json.object().put("story", story).put("reader", reader).finish()),
  )
}

// Gets a report that a user is waiting for, which may take ten seconds.
pub fn report<T: Json + Owned>(caller: web.Client, path: Url) -> T {
  asked = Clock.monotonic()
  found = caller.get_json<T>(path)
  taken = Clock.monotonic() - asked
  if taken > 10s { panic("a report took {taken}") }
  found
}
