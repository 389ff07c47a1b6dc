// How the scenes read the server's reports. A `query` holds a report's other fields.
import time
import server/scenarios { Reply }
import /src/model { Growth }
import ./requests { archive, vera }

pub type Measure = stories | thanks

// One of the reports on a tag, such as "/trend".
pub fn report(path: Str, tag: Str, query: Str = "") -> Reply {
  rest: Text = if query == "" { "" } else { "&{query}" }
  archive().get("{path}?tag={tag.percent_encode()}{rest}")
}

pub fn counts(tag: Str, query: Str = "") -> Reply { report("/counts", tag, query) }

pub fn stories_under(tag: Str, query: Str = "") -> Int { counts(tag, query).int_at("stories") }

// A tag's stories and thanks.
pub fn both_counts(tag: Str, query: Str = "") -> (Int, Int) {
  reply = counts(tag, query)
  (reply.int_at("stories"), reply.int_at("thanks"))
}

pub fn main_tag(tag: Str, query: Str = "") -> Text { counts(tag, query).text_at("main_tag") }

pub fn growth_in(reply: Reply, measure: Measure) -> Growth {
  new = if measure is :stories { "new_writing" } else { "new_thanks" }
  Growth {
    before: reply.int_at("{measure}.before"),
    new: reply.int_at("{measure}.{new}"),
    reorganization: reply.int_at("{measure}.reorganization"),
    restored: reply.int_at("{measure}.restored"),
    removed: reply.int_at("{measure}.removed"),
    after: reply.int_at("{measure}.after"),
  }
}

pub fn growth_of(tag: Str, measure: Measure = :stories, query: Str = "") -> Growth {
  growth_in(report("/growth", tag, query), measure)
}

// Each trending tag, with its `recent` and `previous`.
pub fn trending(query: Str = "") -> List<(Text, Int, Int)> {
  reply = archive().get("/trending?{query}")
  List.filled_by(reply.int_at("tags.size"), i => {
    (
      reply.text_at("tags.{i}.tag"),
      reply.int_at("tags.{i}.recent"),
      reply.int_at("tags.{i}.previous"),
    )
  })
}

pub fn trending_tags(query: Str = "") -> List<Text> { trending(query).map(((tag, _, _)) => tag) }

pub fn preview(tag: Str, target: Str) -> Reply {
  vera().get("/merge-preview?tag={tag.percent_encode()}&target={target.percent_encode()}")
}

pub fn changed_tags(previewed: Reply) -> List<Text> {
  List.filled_by(previewed.int_at("changes.size"), i => previewed.text_at("changes.{i}.tag"))
}

// The date of each decision, in order.
pub fn decision_dates() -> List<Moment> {
  listed = archive().get("/decisions")
  List.filled_by(listed.int_at("decisions.size"), i => {
    time.parse(listed.text_at("decisions.{i}.at")) else panic("that isn't a time")
  })
}

// A reply's `decisions_ahead`, or none if it has no such field.
pub fn decisions_ahead(reply: Reply) -> Int? {
  expect reply.status() < 300
  if reply.body.contains("decisions_ahead") { reply.int_at("decisions_ahead") } else { none }
}
