// Why a tag's momentum lies within what it had, though only some of the stories are visited.
part of trending

spec fn is_filed(positions: Map<TagId, List<Int>>, tag: TagId, position: Int) -> Bool {
  positions.get(tag) is some(filed) and filed.has(position)
}

spec fn ActiveStory.is_in(self, scope: Scope, start: Moment, half: Half, event: Event) -> Bool {
  half_of(event, start) == half
    and scope.covers(min(event.arrangement, scope.version), @history.before(event.at))
}

spec fn ActiveStory.count_in(self, scope: Scope, start: Moment, half: Half) -> Int {
  @events.count(it => @is_in(scope, start, half, it))
}

spec fn sum_at(counts: [Int], positions: [Int]) -> Int {
  positions.sum(position => counts.get(position) else 0)
}

proof fn zeros_add_nothing(counts: [Int], positions: [Int]) {
  require positions.all_distinct(position => position)
  require every i in 0..counts.size { counts[i] == 0 or positions.has(i) }
  claim sum_at(counts, positions) == counts.sum()

  last = positions.last() else return
  others = positions[..positions.size - 1]
  rest = if 0 <= last < counts.size { counts.with_item_at(last, 0) } else { counts }
  zeros_add_nothing(rest, others)
}

proof fn Activity.scope_shows_what_was_had(
  self,
  scope: Scope,
  arrangements: Arrangements,
  tag: TagId,
  start: Moment,
  half: Half,
) {
  require every story in @stories {
    every event in story.events {
      scope.covers(min(event.arrangement, scope.version), story.history.before(event.at))
        == story.was_under(arrangements, scope.version, tag, event)
    }
  }

  claim @stories.map(story => story.count_in(scope, start, half)).sum()
    == @count_had(arrangements, scope.version, tag, start, half)
}

proof fn Activity.a_rise_is_news(
  self,
  arrangements: Arrangements,
  version: Version,
  tag: TagId,
  start: Moment,
) {
  claim if @count_had(arrangements, version, tag, start, :recent)
      > @count_had(arrangements, version, tag, start, :previous) {
    @has_news_under(arrangements, version, tag, start)
  }
}
