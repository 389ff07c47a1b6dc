// A bot thanks more stories than one change could rewrite, and a story is removed and restored as
// often. A mark still takes all of those thanks back, and outlasts a kill.
import exec
import json { Json }
import tasks
import web
import ./service

const stories = 20_000

data Counts is Json { stories: Int, thanks: Int }
data Parts is Json { after: Int }
data Growth is Json { stories: Parts, thanks: Parts }
data Row is Json { recent: Int }
data Trending is Json { tags: List<Row> }

fn post(archive: web.Client, path: Url, take body: json.Writer) {
  _ = archive.post(path, :json(body.finish()))
}

// Every id is as long as one may be.
fn id(number: Int) -> Text { number.zero_pad(200) }

fn story(number: Int) -> json.Writer { json.object().put("story", id(number)) }

fn mark_reader(archive: web.Client, reader: Int, is_spam: Bool) {
  post(archive, "/spam", json.object().put("reader", id(reader)).put("spam", is_spam))
}

fn check(archive: web.Client, expected: Counts) {
  growth = archive.get_json<Growth>("/growth?tag=a")
  trending = archive.get_json<Trending>("/trending?by=thanks")
  if archive.get_json<Counts>("/counts?tag=a") != expected
      or (growth.stories.after, growth.thanks.after) != (expected.stories, expected.thanks)
      or trending.tags != [Row { recent: expected.thanks }] {
    panic("a report is wrong")
  }
}

fn main() {
  var server = service.start()
  archive = service.archive()
  bot = stories
  _ = tasks.map_index(stories, max_tasks: 64, number => {
    post(archive, "/publications", story(number).put("tags", ["a"]))
    post(archive, "/thanks", story(number).put("reader", id(bot)))
  })

  // The first story is thanked by as many readers, and half of them are marked.
  _ = tasks.map_index(stories, max_tasks: 64, number => {
    post(archive, "/thanks", story(0).put("reader", id(number)))
    if number % 2 == 0 { mark_reader(archive, number, true) }
    post(archive, if number % 2 == 0 { "/removals" } else { "/restorations" }, story(1))
  })

  post(archive, "/removals", story(1))
  post(archive, "/spam", story(2).put("spam", true))
  mark_reader(archive, bot, true)
  _ = exec.stop(server, :kill, 0s)
  server = service.start()
  check(archive, Counts { stories: stories - 2, thanks: stories / 2 })

  post(archive, "/restorations", story(1))
  post(archive, "/spam", story(2).put("spam", false))
  mark_reader(archive, bot, false)
  check(archive, Counts { stories, thanks: stories + stories / 2 })
  service.stop(server)
}
