// The archive is one caller, and posts for all of its readers. However many posts that makes in a
// day, each is accepted under an idempotency key of its own, and a retry isn't made twice.
import json { Json }
import tasks
import web
import ./service

const readers = 110_000  // more than the keys that the server library allows one caller by default

data Counts is Json { thanks: Int }
data Thanked is Json { counted: Bool }

fn thank(archive: web.Client, reader: Int) {
  body = json.object().put("story", "s1").put("reader", "r{reader}").finish()
  key = "thanks-{reader}"
  request = web.Request { method: "POST", headers: [("idempotency-key", key)], body: :json(body) }
  reply = archive.request("/thanks", request)
  if not json.decode<Thanked>(reply.full_body()).counted {
    panic("the thanks wasn't counted, or its retry didn't get the first reply")
  }
}

fn main() {
  server = service.start()
  archive = service.archive()
  _ = archive.post("/publications", :json(`{"story":"s1","tags":["a"]}`))
  _ = tasks.map_index(readers, max_tasks: 64, reader => thank(archive, reader))
  for retried in [0, readers - 1] { thank(archive, retried) }
  if archive.get_json<Counts>("/counts?tag=a").thanks != readers { panic("the count is wrong") }
  service.stop(server)
}
