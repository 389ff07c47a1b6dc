// However few the stories, each different tag takes some of a report's memory. With as many as
// README.md gives, every kind of trending list has to answer, whatever volunteers have decided.
import json { Json }
import tasks
import web
import ./service { decide }

const stories = 7200
const most_tags = 200

data Row is Json { tag: Text, recent: Int }
data Trending is Json { tags: List<Row> }

fn tag(story: Int, number: Int) -> Text { "{story.zero_pad(4)} {number.zero_pad(3)}" }

// The tags are numbered as they're posted, so this makes the first names the last to be found.
fn story_at(position: Int) -> Int { stories - 1 - position }

// Every tag after those in `first` has one story and one thanks, so they're in the order of their
// names.
fn check(volunteer: web.Client, by: Str, arrangement: Int, first: [Row]) {
  path: Url = "/trending?by={by}&arrangement={arrangement}&limit=1000"
  tied = List.filled_by(1000 - first.size, i => {
    Row { tag: tag(i / most_tags, i % most_tags), recent: 1 }
  })

  if volunteer.get_json<Trending>(path).tags != first + tied { panic("the trending list is wrong") }
}

fn main() {
  server = service.start()
  (archive, volunteer) = (service.archive(), service.volunteer())
  (one, other) = (tag(stories - 1, 0), tag(stories - 2, 0))
  decide(volunteer, "merge", one, other)
  decide(volunteer, "nest", other, "broad")
  _ = volunteer.post(
    "/decisions",
    :json(json.object().put("action", "promote").put("tag", one).finish()),
  )
  _ = tasks.map_index(stories, max_tasks: 16, position => {
    story = story_at(position)
    service.publish(archive, "{story}", List.filled_by(most_tags, number => tag(story, number)))
    service.thank(archive, "{story}", "ann")
  })

  check(volunteer, "stories", arrangement: 0, first: [])
  for by in ["stories", "thanks"] {
    check(volunteer, by, 3, [Row { tag: one, recent: 2 }, Row { tag: "broad", recent: 2 }])
  }

  service.stop(server)
}
