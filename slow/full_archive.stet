// The trending list at the size that README.md gives: stories with three invented tags each, with
// many of those merged, the common ones nested, and a promotion. README.md says how to run this.
import json { Json }
import tasks
import ../test/service { decide }

const stories = 520_000

data Row is Json { tag: Text, recent: Int, previous: Int }
data Trending is Json { tags: List<Row> }

fn common(number: Int) -> Text { "common {number % 100}" }

fn main() {
  server = service.start()
  (archive, volunteer) = (service.archive(), service.volunteer())
  for i in 0..100 { decide(volunteer, "nest", common(i), "broad {i % 10}") }
  _ = tasks.map_index(stories, max_tasks: 64, story => {
    tags = List.filled_by(7, i => common(story + i)) + List.filled_by(3, i => "own {story} {i}")
    service.publish(archive, "{story}", tags)
    service.thank(archive, "{story}", "ann")
  })

  _ = tasks.map_index(
    56_000,
    max_tasks: 64,
    i => decide(volunteer, "merge", "own {i} 0", common(i)),
  )
  _ = volunteer.post("/decisions", :json(`{"action":"promote","tag":"own 5 0"}`))
  for by in ["stories", "thanks"] {
    listed = service.report<Trending>(archive, "/trending?by={by}&limit=1000").tags
    if listed.size != 1000
        or listed[0] != (Row { tag: "broad 0", recent: stories / 10 * 7, previous: 0 }) {
      panic("the trending list is wrong")
    }
  }

  service.stop(server)
}
