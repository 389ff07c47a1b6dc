// How the scripts start the built server, post to it and read its reports. A call fails unless the
// server accepts it.
import exec
import json { Json }
import settings
import web

const archive_token = "token-of-the-archive"
const volunteer_token = "token-of-the-volunteer"

// Starts the server on the data in `folder`, and waits until it says that it's ready.
pub fn start(folder: Str = "data") -> exec.Child {
  program = settings.program("PROGRAM") else panic("PROGRAM isn't set")
  options = exec.Start {
    output: :pipe,
    overrides: exec.any_environment(),
    env: [
      exec.Variable { name: "DATA", value: folder },
      exec.Variable { name: "ARCHIVE_TOKENS", value: "archive:{archive_token}" },
      exec.Variable { name: "VOLUNTEER_TOKENS", value: "vera:{volunteer_token}" },
    ],
  }

  :started(server) = exec.start(program, options) else panic("the server didn't start")
  if Exec.stream(server, :output)?.next() is none { panic("the server didn't start") }
  server
}

pub fn stop(server: exec.Child) {
  if exec.stop(server, :term, 10s) is not :exited(0) { panic("the server didn't stop cleanly") }
}

// Kills the server, and starts another on the same data.
pub fn kill_and_restart(take server: exec.Child, folder: Str = "data") -> exec.Child {
  _ = exec.stop(server, :kill, 0s)
  start(folder)
}

fn client(token: Str) -> web.Client {
  url = settings.url("URL") else panic("URL isn't set")
  web.Client { site: web.site(url), auth: web.bearer_from_secret(copy token, url), timeout: 40s }
}

pub fn archive() -> web.Client { client(archive_token) }

pub fn volunteer() -> web.Client { client(volunteer_token) }

fn post(caller: web.Client, path: Url, take body: json.Writer, at: Moment? = none) {
  dated = if at is some(given) { body.put("at", given) } else { body }
  _ = caller.post(path, :json(dated.finish()))
}

fn about(story: Str) -> json.Writer { json.object().put("story", story) }

pub fn publish(caller: web.Client, story: Str, tags: List<Text>, at: Moment? = none) {
  post(caller, "/publications", about(story).put("tags", tags), at)
}

pub fn retag(caller: web.Client, story: Str, tags: List<Text>, at: Moment? = none) {
  post(caller, "/retaggings", about(story).put("tags", tags), at)
}

pub fn thank(caller: web.Client, story: Str, reader: Str, at: Moment? = none) {
  post(caller, "/thanks", about(story).put("reader", reader), at)
}

data Thanked is Json { counted: Bool }

// Posts a thanks under an idempotency key, and returns whether the reply says that it counted.
pub fn thank_with_key(caller: web.Client, story: Str, reader: Str, key: Str) -> Bool {
  body = about(story).put("reader", reader).finish()
  request = web.Request { method: "POST", headers: [("idempotency-key", key)], body: :json(body) }
  json.decode<Thanked>(caller.request("/thanks", request).full_body()).counted
}

pub fn remove(caller: web.Client, story: Str) { post(caller, "/removals", about(story)) }

pub fn restore(caller: web.Client, story: Str) { post(caller, "/restorations", about(story)) }

pub fn mark_story(caller: web.Client, story: Str, is_spam: Bool) {
  post(caller, "/spam", about(story).put("spam", is_spam))
}

pub fn mark_reader(caller: web.Client, reader: Str, is_spam: Bool) {
  post(caller, "/spam", json.object().put("reader", reader).put("spam", is_spam))
}

pub fn decide(caller: web.Client, action: Str, tag: Str, target: Str) {
  post(
    caller,
    "/decisions",
    json.object().put("action", action).put("tag", tag).put("target", target),
  )
}

pub fn promote(caller: web.Client, tag: Str) {
  post(caller, "/decisions", json.object().put("action", "promote").put("tag", tag))
}

pub data Counts { stories: Int, thanks: Int }
pub Counts is Json

pub fn counts(caller: web.Client, tag: Str) -> Counts {
  caller.get_json<Counts>("/counts?tag={tag}")
}

data Synonym is Json { main_tag: Text }

pub fn main_tag(caller: web.Client, tag: Str) -> Text {
  caller.get_json<Synonym>("/counts?tag={tag}").main_tag
}

data GrowthParts { after: Int }
data Growth is Json { stories: GrowthParts, thanks: GrowthParts }

// What the tag's growth says that it counts at the end of today.
pub fn counts_after_growth(caller: web.Client, tag: Str) -> Counts {
  growth = caller.get_json<Growth>("/growth?tag={tag}")
  Counts { stories: growth.stories.after, thanks: growth.thanks.after }
}

pub data TrendingTag { tag: Text, recent: Int, previous: Int = 0 }
data Trending is Json { tags: List<TrendingTag> }

// An empty query field gets its default, so `arrangement` is today's unless it's given.
pub fn trending(
  caller: web.Client,
  by: Str = "stories",
  limit: Int = 1000,
  arrangement: Str = "",
) -> List<TrendingTag> {
  caller.get_json<Trending>("/trending?by={by}&limit={limit}&arrangement={arrangement}").tags
}

pub data Change { tag: Text, before: Counts, after: Counts }
pub data Preview { main_tag: Text, changes: List<Change> }
Preview is Json

pub fn preview(caller: web.Client, tag: Str, target: Str) -> Preview {
  caller.get_json<Preview>("/merge-preview?tag={tag}&target={target}")
}

// Gets a report that a user is waiting for.
pub fn within_ten_seconds<T: Owned, E>(report: fn() -> T fails E) -> T {
  asked = Clock.monotonic()
  found = report()
  taken = Clock.monotonic() - asked
  if taken > 10s { panic("a report took {taken}") }
  found
}
