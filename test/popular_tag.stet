// A merge into a popular tag that's under many broader ones is previewed within seconds.
import tasks
import ./service { Change, Counts, decide, preview, publish, thank, within_ten_seconds }

fn change(tag: Str, before: (Int, Int), after: (Int, Int)) -> Change {
  Change {
    tag,
    before: Counts { stories: before.0, thanks: before.1 },
    after: Counts { stories: after.0, thanks: after.1 },
  }
}

fn check(tag: Str, target: Str, expected: [Change]) {
  if within_ten_seconds(() => preview(service.volunteer(), tag, target)).changes != expected {
    panic("the preview is wrong")
  }
}

fn check_many_stories() {
  server = service.start("many-stories")
  (archive, volunteer) = (service.archive(), service.volunteer())
  popular = "Original Characters"
  _ = tasks.map_index(150_000, max_tasks: 64, story => {
    publish(archive, "{story}", [popular])
    for reader in ["ann", "bo"] { thank(archive, "{story}", reader) }
  })

  publish(archive, "short", ["OCs"])
  fandoms = List.filled_by(300, number => "Fandom {number}").sorted()
  for fandom in fandoms { decide(volunteer, "nest", popular, fandom) }
  before = (150_000, 300_000)
  after = (150_001, 300_000)
  merged: List<Change> = [change("OCs", (1, 0), after), change(popular, before, after)]
  check("OCs", popular, fandoms.map(fandom => change(fandom, before, after)) + merged)
  check("Brand New", popular, [change("Brand New", (0, 0), before)])

  for fandom in fandoms { publish(archive, fandom, [fandom]) }
  check("OCs", popular, fandoms.map(fandom => change(fandom, after, (150_002, 300_000))) + merged)
  service.stop(server)
}

fn check_many_tags() {
  server = service.start("many-tags")
  (archive, volunteer) = (service.archive(), service.volunteer())
  _ = tasks.map_index(20_000, max_tasks: 64, i => publish(archive, "{i}", ["tag {i % 3000}"]))
  _ = tasks.map_index(3000, max_tasks: 64, i => decide(volunteer, "nest", "tag {i}", "Reader"))
  _ = tasks.map_index(4000, max_tasks: 64, i => decide(volunteer, "nest", "Reader", "Fandom {i}"))
  check("You", "Reader", [change("You", (0, 0), (20_000, 0))])
  service.stop(server)
}

fn main() {
  check_many_stories()
  check_many_tags()
}
