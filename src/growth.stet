// Splits a tag's growth over a period into what's new and what was reorganized.
import ./arrangements { Arrangements }
import ./credit
import ./periods { Period }
import ./stories { Library, Measure }
import ./tags { TagId }

// `before` and `after` are the counts that the tag had at the period's start and end. What it has
// only at the end is either `earned` or `moved_in`, and what it had only at the start `moved_out`.
pub type Growth {
  pub readonly before: Int = 0,
  pub readonly after: Int = 0,
  pub readonly earned: Int = 0,
  pub readonly moved_in: Int = 0,
  pub readonly moved_out: Int = 0,
}
  claim @after == @before + @earned + @moved_in - @moved_out

pub fn Growth.reorganization(self) -> Int {
  claim @after - @before == @earned + result

  @moved_in - @moved_out
}

fn Growth.add(edit self, counted_before: Bool, counts_after: Bool, is_earned: Bool) {
  if counted_before { @before += 1 }
  if counts_after { @after += 1 }
  match (counted_before, counts_after) {
    (false, true) => if is_earned { @earned += 1 } else { @moved_in += 1 }
    (true, false) => @moved_out += 1
    (true, true) | (false, false) => {}
  }
}

pub fn split(
  library: Library,
  arrangements: Arrangements,
  tag: TagId,
  measure: Measure,
  period: Period,
) -> Growth {
  (start, end) = (period.start(), period.end())
  first_scope = credit.scope_of(arrangements, arrangements.before(start), tag)
  last_scope = credit.scope_of(arrangements, arrangements.before(end), tag)
  var growth = Growth {}
  for story in library.ever_tagged_with_any(first_scope.since.keys() + last_scope.since.keys()) {
    history = library.tag_history(story)
    was_under = first_scope.counts_since(history.before(start)) is not none
    since = history.map(tags => last_scope.counts_since(tags))
    at_end = since.before(end)
    for event in library.events(measure, story) {
      growth.add(
        counted_before: was_under and event.at < start,
        counts_after: at_end is not none and event.at < end,
        is_earned: event.at >= start and credit.is_earned(event, since.before(event.at), at_end),
      )
    }
  }

  growth
}
