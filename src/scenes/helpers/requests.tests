// How the scenes call the server. A noun, such as `publication`, makes a post for a test to send
// and look at the reply. A verb, such as `publish`, sends that post and expects it to succeed.
import json
import server/scenarios { Reply, TestClient, as_user }
import ./times { noon_on }

pub fn client(name: Str) -> TestClient {
  as_user(name).with_header("authorization", "Bearer token-of-the-{name}")
}

pub fn archive() -> TestClient { client("archive") }

pub fn vera() -> TestClient { client("vera") }

pub data Post { caller: TestClient, path: Text, body: Text }

pub fn Post.send(self) -> Reply { @caller.post(@path, @body) }

pub fn Post.sent_by(self, caller: TestClient) -> Post { Post { ..self, caller } }

pub fn Post.with_key(self, key: Str) -> Post {
  @sent_by(@caller.with_header("idempotency-key", key))
}

pub fn Post.with_query(self, query: Str) -> Post { Post { ..self, path: "{@path}?{query}" } }

// A refusal's status and code, as in "409 own_ancestor".
pub fn refusal(reply: Reply) -> Text { "{reply.status()} {reply.text_at("error")}" }

// The field that a request was refused for having.
pub fn unknown_field(reply: Reply) -> Text {
  expect refusal(reply) == "400 unknown_name"
  reply.text_at("field")
}

fn story_post(path: Str, story: Str, at: Moment?, take fields: json.Writer) -> Post {
  body = fields.put("story", story)
  dated = if at is some(given) { body.put("at", given) } else { body }
  Post { caller: archive(), path, body: dated.finish() }
}

pub fn publication(story: Str, tags: List<Text>, at: Moment? = none) -> Post {
  story_post("/publications", story, at, json.object().put("tags", tags))
}

pub fn publish(story: Str, tags: List<Text>, at: Moment? = none) {
  expect publication(story, tags, at).send().status() == 204
}

pub fn retagging(story: Str, tags: List<Text>, at: Moment? = none) -> Post {
  story_post("/retaggings", story, at, json.object().put("tags", tags))
}

pub fn retag(story: Str, tags: List<Text>, at: Moment? = none) {
  expect retagging(story, tags, at).send().status() == 204
}

pub fn thanks(story: Str, reader: Str, at: Moment? = none) -> Post {
  story_post("/thanks", story, at, json.object().put("reader", reader))
}

pub fn thank(story: Str, reader: Str, at: Moment? = none) {
  reply = thanks(story, reader, at).send()
  expect reply.status() == 200 and reply.body == `{"counted":true}`
}

pub fn removal(story: Str, at: Moment? = none) -> Post {
  story_post("/removals", story, at, json.object())
}

pub fn remove(story: Str, at: Moment? = none) { expect removal(story, at).send().status() == 204 }

pub fn restoration(story: Str, at: Moment? = none) -> Post {
  story_post("/restorations", story, at, json.object())
}

pub fn restore(story: Str, at: Moment? = none) {
  expect restoration(story, at).send().status() == 204
}

pub fn removal_or_restoration(is_removed: Bool, story: Str, at: Moment? = none) -> Post {
  if is_removed { removal(story, at) } else { restoration(story, at) }
}

// What a spam mark is on.
pub type Marked = story | reader

pub fn marking(marked: Marked, id: Str, is_spam: Bool) -> Post {
  body = json.object().put("spam", is_spam).put(marked.name, id)
  Post { caller: archive(), path: "/spam", body: body.finish() }
}

pub fn mark(marked: Marked, id: Str) { expect marking(marked, id, true).send().status() == 204 }

pub fn clear(marked: Marked, id: Str) { expect marking(marked, id, false).send().status() == 204 }

pub fn decision(action: Str, tag: Str, target: Str?) -> Post {
  body = json.object().put("action", action).put("tag", tag)
  whole = if target is some(named) { body.put("target", named) } else { body }
  Post { caller: vera(), path: "/decisions", body: whole.finish() }
}

pub fn decide(action: Str, tag: Str, target: Str) {
  expect decision(action, tag, target).send().status() == 201
}

pub fn promotion(tag: Str) -> Post { decision("promote", tag, none) }

// Returns the new arrangement.
pub fn promote(tag: Str) -> Int {
  reply = promotion(tag).send()
  expect reply.status() == 201
  reply.int_at("arrangement")
}

// Makes the tags exist, and leaves nothing counted under them.
pub fn make_known(tags: List<Text>) {
  publish("all", tags, noon_on("2020-01-01"))
  retag("all", [], noon_on("2020-01-02"))
}
