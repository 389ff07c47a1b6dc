// What the routes' inputs have in common.
import error
import time { Date }
import ./arrangements { Version }
import ./periods { Period }
import ./state { State }
import ./tags { TagId }

pub fn known_tag(state: State, name: Str) -> TagId { state.tags.find(name) else fail unknown_tag() }

pub fn unknown_tag() -> error.Error {
  error.new(404, "Nobody has used that tag.", code: "unknown_tag")
}

// A new tag with nothing to see is refused just as the server library refuses a TagName that's only
// a space. Its words for a query's field aren't quite those for a body's.
pub fn blank_tag(field: Str) -> error.Error {
  error.with_field(error.bad_request("must have 1 to 200 characters"), field)
}

pub fn blank_tag_in_query(field: Str) -> error.Error {
  error.with_field(error.bad_request("it must have 1 to 200 characters"), field)
}

// An arrangement, by its number or by the day at whose end it stood.
pub type WantedArrangement = numbered(Size) | at_end_of(Date)

pub WantedArrangement is Shown {
  fn text(self) -> Text {
    match self {
      :numbered(number) => "{number}"
      :at_end_of(date) => "{date}"
    }
  }
}

pub WantedArrangement is FromText {
  misfit = "must be a decision's number or a date"
  fn read(text: Str) -> WantedArrangement? {
    if Date.parse(text) is some(date) { return :at_end_of(date) }
    :numbered(try Size.of(try text.to_int()))
  }
}

// With none wanted, this is today's arrangement.
pub fn known_arrangement(state: State, wanted: WantedArrangement?) -> Version {
  latest = state.arrangements.latest()
  chosen = wanted else return latest
  match chosen {
    :at_end_of(date) => state.arrangements.before(date.start_of_day() + 24h)
    :numbered(number) if number <= latest => number
    :numbered(_) => fail error.new(404, "The latest is {latest}.", code: "unknown_arrangement")
  }
}

// By default a period ends today, and is a week long.
pub fn wanted_period(from: Date?, to: Date?) -> Period {
  last = to else time.date(Clock.now())
  first =
    error.check_field("from", from else last.plus_days(-6), "is needed so early in the year 0")
  if first > last {
    fail error.bad_request("The period ends before it starts.", code: "bad_period")
  }

  Period { first, last }
}
