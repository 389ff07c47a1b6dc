// The trending list answers for a big archive whose authors invent their own tags.
import tasks
import ./service { TrendingTag, publish, trending, within_ten_seconds }

const stories = 250_000

fn tags_of(story: Int) -> List<Text> {
  List.filled_by(7, i => "common {(story + i) % 100}") + List.filled_by(3, i => "own {story} {i}")
}

fn main() {
  server = service.start()
  archive = service.archive()
  _ = tasks.map_index(stories, max_tasks: 64, i => publish(archive, "{i}", tags_of(i)))
  listed = within_ten_seconds(() => trending(archive, limit: 1))
  if listed != [TrendingTag { tag: "common 0", recent: 17_500, previous: 0 }] {
    panic("the trending list is wrong")
  }

  service.stop(server)
}
