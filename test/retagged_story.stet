// An author may retag a story as often as they like, and that mustn't hold up everyone's reports.
// Each kind of history gets a new server, and then every report is timed.
import web
import ./service { decide, publish, retag, thank }

const retaggings = 500
const most_tags = 200

// Whether other new stories have the tags that the story drops, so that those are trending too.
type Dropped = unused | used

// When the story is thanked.
type Thanked = at_the_end | after_each_retagging

// When it was published and retagged. Long ago, only its last thanks is in the reports' periods.
type Age = today | long_ago

data History { dropped: Dropped, thanked: Thanked, age: Age }

fn tags_in(round: Int) -> List<Text> { List.filled_by(most_tags, i => "t{round}-{i}") }

fn History.post(self, archive: web.Client) {
  for round in 0..=retaggings {
    at = if @age is :long_ago { some(Moment.epoch() + 1h * round) } else { none }
    if round == 0 {
      publish(archive, "s1", tags_in(round), at)
    } else {
      retag(archive, "s1", tags_in(round), at)
    }

    if @thanked is :after_each_retagging { thank(archive, "s1", "r{round}", at) }
    if @dropped is :used and round < retaggings {
      other = "other {round}"
      publish(archive, other, tags_in(round))
      thank(archive, other, "ann")
    }
  }

  thank(archive, "s1", "last")
}

// Returns a line for each report that took too long.
fn History.slow_reports(self) -> List<Text> {
  server = service.start("{@dropped}-{@thanked}-{@age}")
  volunteer = service.volunteer()
  tag = "t{retaggings}-0"
  for nested in ["t0-0", tag] { decide(volunteer, "nest", nested, "broad") }
  started = Clock.monotonic()
  @post(service.archive())

  // A report should take about as long as reading its data, which is far less than posting it.
  // So this limit suits a slow machine too.
  limit = Clock.monotonic() - started + 2s
  reports: List<Url> = [
    "/counts?tag=broad",
    "/trend?tag=broad",
    "/growth?tag=broad",
    "/merge-preview?tag={tag}&target=t1-0",
    "/trending?by=stories",
    "/trending?by=thanks",
  ]

  var slow = List<Text>()
  for number, report in reports {
    asked = Clock.monotonic()
    _ = volunteer.get(report)
    taken = Clock.monotonic() - asked
    if taken > limit {
      slow.push("{self}: reports[{number}] took {taken}, and may take {limit}")
    }
  }

  service.stop(server)
  slow
}

fn main() -> u8 {
  var slow = List<Text>()
  for dropped in Dropped.all {
    for thanked in Thanked.all {
      for age in Age.all {
        slow.append(History { dropped, thanked, age }.slow_reports())
      }
    }
  }

  for line in slow { Console.print(line) }
  if slow.is_empty() { 0 } else { 1 }
}
