// A bot thanks more stories than one change could rewrite, and a story is removed and restored as
// often. A mark still takes all of those thanks back, and outlasts a kill.
import tasks
import web
import ./service {
  Counts, TrendingTag, counts, counts_after_growth, mark_reader, mark_story, publish, remove,
  restore, thank, trending,
}

const stories = 20_000

// Every id is as long as one may be.
fn id(number: Int) -> Text { number.zero_pad(200) }

fn check(archive: web.Client, expected: Counts) {
  if counts(archive, "a") != expected
      or counts_after_growth(archive, "a") != expected
      or trending(archive, by: "thanks") != [TrendingTag { tag: "a", recent: expected.thanks }] {
    panic("a report is wrong")
  }
}

fn main() {
  var server = service.start()
  archive = service.archive()
  bot = stories
  _ = tasks.map_index(stories, max_tasks: 64, number => {
    publish(archive, id(number), ["a"])
    thank(archive, id(number), id(bot))
  })

  // The first story is thanked by as many readers, and half of them are marked.
  _ = tasks.map_index(stories, max_tasks: 64, number => {
    thank(archive, id(0), id(number))
    if number % 2 == 0 {
      mark_reader(archive, id(number), true)
      remove(archive, id(1))
    } else {
      restore(archive, id(1))
    }
  })

  remove(archive, id(1))
  mark_story(archive, id(2), true)
  mark_reader(archive, id(bot), true)
  server = service.kill_and_restart(server)
  check(archive, Counts { stories: stories - 2, thanks: stories / 2 })

  restore(archive, id(1))
  mark_story(archive, id(2), false)
  mark_reader(archive, id(bot), false)
  check(archive, Counts { stories, thanks: stories + stories / 2 })
  service.stop(server)
}
