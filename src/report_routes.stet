// The routes that report on tags. A tag is named in the query, since its name may be any text.
import error
import json { Json }
import time { Date }
import server/http { Request, SignedIn }
import server/verbs { Verbs }
import ./arrangements { Action, Version }
import ./counts
import ./growth
import ./queries { WantedArrangement, known_arrangement, known_tag, wanted_period }
import ./query_fields
import ./state { database }
import ./stories { Measure }
import ./tags { TagId, TagName, Tags }
import ./trending { Momentum }

pub fn add_routes(edit router: http.Router<Text>) {
  router.read("GET /counts", show_counts)
  router.read("GET /trend", show_trend)
  router.read("GET /growth", show_growth)
  router.read("GET /trending", list_trending)
  router.read("GET /decisions", list_decisions)
}

data CountsQuery is http.Query { tag: TagName, arrangement: WantedArrangement? }

data CountsReport is Json {
  tag: Text,
  main_tag: Text,
  arrangement: Version,
  stories: Int,
  thanks: Int,
  decisions_ahead: Int?,
}

fn show_counts(_: SignedIn<Text>, request: Request, query: CountsQuery) -> CountsReport {
  query_fields.refuse_others(request, query)
  now = Clock.now()
  database.read(request, state => {
    tag = known_tag(state, query.tag)
    version = known_arrangement(state, query.arrangement)
    counted = counts.count(state.library, state.arrangements, version, tag)
    CountsReport {
      tag: state.tags.name(tag),
      main_tag: state.tags.name(state.arrangements.main_tag(version, tag)),
      arrangement: version,
      stories: counted.stories,
      thanks: counted.thanks,
      decisions_ahead: state.arrangements.decisions_ahead(now),
    }
  })
}

const max_trend_days = 36_525  // a century

data TrendQuery is http.Query {
  tag: TagName,
  from: Date?,
  to: Date?,
  arrangement: WantedArrangement?,
}

data TrendReport is Json { tag: Text, arrangement: Version, days: List<Day>, decisions_ahead: Int? }
data Day { date: Date, stories: Int, thanks: Int }

fn show_trend(_: SignedIn<Text>, request: Request, query: TrendQuery) -> TrendReport {
  query_fields.refuse_others(request, query)
  period = wanted_period(query.from, query.to)
  if period.day_count() > max_trend_days {
    fail error.bad_request("A trend can have at most {max_trend_days} days.", code: "bad_period")
  }

  now = Clock.now()
  database.read(request, state => {
    tag = known_tag(state, query.tag)
    version = known_arrangement(state, query.arrangement)
    under = counts.stories_under(state.library, state.arrangements, version, tag)
    stories = counts.by_day(state.library, under, :stories, period)
    thanks = counts.by_day(state.library, under, :thanks, period)
    var days = List<Day>()
    for day, date in period.first.through(period.last) {
      days.push(Day { date, stories: stories[day], thanks: thanks[day] })
    }

    TrendReport {
      tag: state.tags.name(tag),
      arrangement: version,
      days,
      decisions_ahead: state.arrangements.decisions_ahead(now),
    }
  })
}

data GrowthQuery is http.Query { tag: TagName, from: Date?, to: Date? }

data GrowthReport is Json {
  tag: Text,
  from: Date,
  to: Date,
  stories: StoryGrowth,
  thanks: ThanksGrowth,
  decisions_ahead: Int?,
}

data StoryGrowth {
  before: Int,
  new_writing: Int,
  reorganization: Int,
  restored: Int,
  removed: Int,
  after: Int,
}

data ThanksGrowth {
  before: Int,
  new_thanks: Int,
  reorganization: Int,
  restored: Int,
  removed: Int,
  after: Int,
}

fn show_growth(_: SignedIn<Text>, request: Request, query: GrowthQuery) -> GrowthReport {
  query_fields.refuse_others(request, query)
  period = wanted_period(query.from, query.to)
  now = Clock.now()
  database.read(request, state => {
    tag = known_tag(state, query.tag)
    stories = growth.split(state.library, state.arrangements, tag, :stories, period)
    thanks = growth.split(state.library, state.arrangements, tag, :thanks, period)
    GrowthReport {
      tag: state.tags.name(tag),
      from: period.first,
      to: period.last,
      stories: StoryGrowth {
        before: stories.before,
        new_writing: stories.earned,
        reorganization: stories.reorganization(),
        restored: stories.restored,
        removed: stories.removed,
        after: stories.after,
      },
      thanks: ThanksGrowth {
        before: thanks.before,
        new_thanks: thanks.earned,
        reorganization: thanks.reorganization(),
        restored: thanks.restored,
        removed: thanks.removed,
        after: thanks.after,
      },
      decisions_ahead: state.arrangements.decisions_ahead(now),
    }
  })
}

type PageSize = Int where 1 <= it <= 1000

const default_trending_limit = 20
const default_decisions_limit = 100

data TrendingQuery is http.Query {
  by: Measure?,
  from: Date?,
  to: Date?,
  arrangement: WantedArrangement?,
  limit: PageSize?,
}

data TrendingReport is Json {
  from: Date,
  to: Date,
  arrangement: Version,
  tags: List<TrendingTag>,
  decisions_ahead: Int?,
}

data TrendingTag { tag: Text, recent: Int, previous: Int, rise: Int }

// The first `limit` in the list's order. They're sorted a batch at a time, since there may be too
// many to hold all of their names at once.
fn steepest(rising: [(TagId, Momentum)], tags: Tags, limit: PageSize) -> List<(TagId, Momentum)> {
  var first = List<(TagId, Momentum)>()
  for batch in rising.chunks(10_000) {
    first.extend(batch)
    first.sort_by(((tag, momentum)) => (-momentum.rise(), tags.sort_key(tag)))
    first.truncate(limit)
  }

  first
}

fn list_trending(_: SignedIn<Text>, request: Request, query: TrendingQuery) -> TrendingReport {
  query_fields.refuse_others(request, query)
  period = wanted_period(query.from, query.to)
  now = Clock.now()
  database.read(request, state => {
    version = known_arrangement(state, query.arrangement)
    measure = query.by else :stories
    rising = trending.rising(state.library, state.arrangements, version, measure, period)
    listed = steepest(rising, state.tags, query.limit else default_trending_limit)
    tags = listed.map(((tag, momentum)) => TrendingTag {
      tag: state.tags.name(tag),
      recent: momentum.recent,
      previous: momentum.previous,
      rise: momentum.rise(),
    })

    TrendingReport {
      from: period.first,
      to: period.last,
      arrangement: version,
      tags,
      decisions_ahead: state.arrangements.decisions_ahead(now),
    }
  })
}

data DecisionsQuery is http.Query { tag: TagName?, after: Size?, limit: PageSize? }
data DecisionsReport is Json { decisions: List<ListedDecision> }

data ListedDecision {
  number: Version,
  action: Action,
  tag: Text,
  target: Text,
  by: Text,
  at: Moment,
  undone_by: Version?,
}

fn list_decisions(_: SignedIn<Text>, request: Request, query: DecisionsQuery) -> DecisionsReport {
  query_fields.refuse_others(request, query)
  database.read(request, state => {
    tag = query.tag.map(name => known_tag(state, name))
    limit = query.limit else default_decisions_limit
    history = state.arrangements.history(tag, query.after else 0, limit)
    decisions = history.map(((number, decision)) => ListedDecision {
      number,
      action: decision.action,
      tag: state.tags.name(decision.tag),
      target: state.tags.name(decision.target),
      by: decision.by,
      at: decision.at,
      undone_by: decision.undone_by,
    })

    DecisionsReport { decisions }
  })
}
