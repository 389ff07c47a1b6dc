// The archive is one caller, and posts for all of its readers. However many posts that makes in a
// day, each is accepted under an idempotency key of its own, and a retry isn't made twice.
import tasks
import web
import ./service { counts, publish, thank_with_key }

const readers = 110_000  // more than the keys that the server library allows one caller by default

fn thank(archive: web.Client, reader: Int) {
  if not thank_with_key(archive, "s1", "r{reader}", key: "thanks-{reader}") {
    panic("the thanks wasn't counted, or its retry didn't get the first reply")
  }
}

fn main() {
  server = service.start()
  archive = service.archive()
  publish(archive, "s1", ["a"])
  _ = tasks.map_index(readers, max_tasks: 64, reader => thank(archive, reader))
  for retried in [0, readers - 1] { thank(archive, retried) }
  if counts(archive, "a").thanks != readers { panic("the count is wrong") }
  service.stop(server)
}
