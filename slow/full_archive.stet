// The trending list at the size that README.md gives: stories with three invented tags each, with
// many of those merged, the common ones nested, and a promotion. README.md says how to run this.
import tasks
import ../test/service {
  TrendingTag, decide, promote, publish, thank, trending, within_ten_seconds,
}

const stories = 520_000

fn common(number: Int) -> Text { "common {number % 100}" }

fn main() {
  server = service.start()
  (archive, volunteer) = (service.archive(), service.volunteer())
  for i in 0..100 { decide(volunteer, "nest", common(i), "broad {i % 10}") }
  _ = tasks.map_index(stories, max_tasks: 64, story => {
    tags = List.filled_by(7, i => common(story + i)) + List.filled_by(3, i => "own {story} {i}")
    publish(archive, "{story}", tags)
    thank(archive, "{story}", "ann")
  })

  _ = tasks.map_index(
    56_000,
    max_tasks: 64,
    i => decide(volunteer, "merge", "own {i} 0", common(i)),
  )
  promote(volunteer, "own 5 0")
  for by in ["stories", "thanks"] {
    listed = within_ten_seconds(() => trending(archive, by, limit: 1000))
    if listed.size != 1000
        or listed[0] != (TrendingTag { tag: "broad 0", recent: stories / 10 * 7, previous: 0 }) {
      panic("the trending list is wrong")
    }
  }

  service.stop(server)
}
