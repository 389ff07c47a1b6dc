// The trending list answers for a big archive whose authors invent their own tags.
import json { Json }
import tasks
import ./service

const stories = 250_000

data Row is Json { tag: Text, recent: Int, previous: Int }
data Trending is Json { tags: List<Row> }

fn tags_of(story: Int) -> List<Text> {
  List.filled_by(7, i => "common {(story + i) % 100}") + List.filled_by(3, i => "own {story} {i}")
}

fn main() {
  server = service.start()
  archive = service.archive()
  _ = tasks.map_index(stories, max_tasks: 64, i => service.publish(archive, "{i}", tags_of(i)))
  if service.report<Trending>(archive, "/trending?limit=1").tags
      != [Row { tag: "common 0", recent: 17_500, previous: 0 }] {
    panic("the trending list is wrong")
  }

  service.stop(server)
}
