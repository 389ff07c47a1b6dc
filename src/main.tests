// These tests run the real server on a simulated network, disk and clock, which starts on
// 2027-03-01 just after 09:00 UTC.
import server/scenarios { Reply, TestClient, anonymous, as_user, kill, start }

with scenarios

const tokens = [
  "ARCHIVE_TOKENS=archive:token-of-the-archive",
  "VOLUNTEER_TOKENS=vera:token-of-the-vera,walt:token-of-the-walt",
]

fn with_server(scene: fn()) { scenarios.run(main, settings: tokens, scene) }

fn client(name: Str) -> TestClient {
  as_user(name).with_header("authorization", "Bearer token-of-the-{name}")
}

fn archive() -> TestClient { client("archive") }

fn refusal(reply: Reply) -> Text { "{reply.status()} {reply.text_at("error")}" }

test "a story survives a crash, and can't be published again" {
  with_server(() => {
    expect archive().post("/publications", `{"story":"s1"}`).status() == 204
    kill()
    start([])
    expect refusal(archive().post("/publications", `{"story":"s1"}`)) == "409 already_published"
  })
}

test "a publication may be dated in the past, but not in the future" {
  with_server(() => {
    future = archive().post("/publications", `{"story":"s1","at":"2027-03-01T10:00:00Z"}`)
    expect refusal(future) == "400 in_the_future"
    past = archive().post("/publications", `{"story":"s1","at":"2009-11-14T10:00:00Z"}`)
    expect past.status() == 204
  })
}

test "only the archive posts publications" {
  with_server(() => {
    expect anonymous().post("/publications", `{"story":"s1"}`).status() == 401
    expect client("stranger").post("/publications", `{"story":"s1"}`).status() == 401
    expect client("vera").post("/publications", `{"story":"s1"}`).status() == 403
  })
}
