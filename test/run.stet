// A short check of the built server, on real sockets and files: the largest request, a hierarchy
// with too many paths to follow one by one, a link below it that's often remade, and a restart
// after a kill.
import ./service { Counts, counts, decide, preview, publish, thank, trending }

const layers = 200
const remakings = 200

fn main() {
  var server = service.start()
  (archive, volunteer) = (service.archive(), service.volunteer())

  // Each layer doubles the number of paths from the bottom to the top.
  for layer in 0..layers {
    for side in ["left", "right"] {
      decide(volunteer, "nest", "layer{layer}", "{side}{layer}")
      decide(volunteer, "nest", "{side}{layer}", "layer{layer + 1}")
    }
  }

  // The most tags, each with the longest name.
  tags = List.filled_by(200, i => i.zero_pad(3) + "🚀".repeat(197))
  decide(volunteer, "nest", tags[199], "layer0")
  story = "s".repeat(200)
  publish(archive, story, tags)
  thank(archive, story, reader: story)

  // Every tag in the hierarchy has to keep the story as new, though its only link there is remade.
  for _ in 0..remakings {
    for action in ["unnest", "nest"] { decide(volunteer, action, tags[199], "layer0") }
  }

  server = service.kill_and_restart(server)
  for tag in [tags[0], "layer{layers}"] {
    if counts(archive, tag) != (Counts { stories: 1, thanks: 1 }) {
      panic("the story doesn't count exactly once")
    }
  }

  hierarchy_size = 3 * layers + 1
  if trending(archive, limit: 1000).size != tags.size + hierarchy_size {
    panic("not every tag over the story is trending")
  }

  changed = preview(volunteer, "new", "layer0").changes.map(change => change.tag)
  if changed != ["new"] { panic("the preview is wrong") }
  _ = archive.get("/trend?tag=layer0&from=2000-01-01&to=2099-12-31")
  _ = archive.get("/growth?tag=layer{layers}&from=0000-01-01&to=9999-12-31")
  _ = archive.get("/trending?by=thanks&from=0000-01-01&to=9999-12-31")
  service.stop(server)
}
