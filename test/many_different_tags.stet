// However few the stories, each different tag takes some of a report's memory. With as many as
// README.md gives, every kind of trending list has to answer, whatever volunteers have decided.
import tasks
import web
import ./service { TrendingTag, decide, promote, publish, thank, trending }

const stories = 7200
const most_tags = 200

fn tag(story: Int, number: Int) -> Text { "{story.zero_pad(4)} {number.zero_pad(3)}" }

// The tags are numbered as they're posted, so this makes the first names the last to be found.
fn story_at(position: Int) -> Int { stories - 1 - position }

// Every tag after those in `first` has one story and one thanks, so they're in the order of their
// names.
fn check(volunteer: web.Client, by: Str, arrangement: Int, first: [TrendingTag]) {
  tied = List.filled_by(1000 - first.size, i => {
    TrendingTag { tag: tag(i / most_tags, i % most_tags), recent: 1 }
  })

  listed = trending(volunteer, by, limit: 1000, arrangement: "{arrangement}")
  if listed != first + tied { panic("the trending list is wrong") }
}

fn main() {
  server = service.start()
  (archive, volunteer) = (service.archive(), service.volunteer())
  (one, other) = (tag(stories - 1, 0), tag(stories - 2, 0))
  decide(volunteer, "merge", one, other)
  decide(volunteer, "nest", other, "broad")
  promote(volunteer, one)
  _ = tasks.map_index(stories, max_tasks: 16, position => {
    story = story_at(position)
    publish(archive, "{story}", List.filled_by(most_tags, number => tag(story, number)))
    thank(archive, "{story}", "ann")
  })

  check(volunteer, "stories", arrangement: 0, first: [])
  for by in ["stories", "thanks"] {
    check(volunteer, by, 3, [
      TrendingTag { tag: one, recent: 2 },
      TrendingTag { tag: "broad", recent: 2 },
    ])
  }

  service.stop(server)
}
