// Splits a tag's growth over a period into what's new and what was reorganized.
import ./arrangements { Arrangements }
import ./credit
import ./periods { Period }
import ./stories { Library, Measure }
import ./tags { TagId }

// `before` and `after` are the counts that the tag had at the period's start and end. What it has
// only at the end is either `earned` or `moved_in`, and what it had only at the start `moved_out`.
pub type Growth {
  pub readonly before: Int = 0,
  pub readonly after: Int = 0,
  pub readonly earned: Int = 0,
  pub readonly moved_in: Int = 0,
  pub readonly moved_out: Int = 0,
}
  claim @after == @before + @earned + @moved_in - @moved_out

pub fn Growth.reorganization(self) -> Int {
  claim @after - @before == @earned + result

  @moved_in - @moved_out
}

fn Growth.add(edit self, counted_before: Bool, counts_after: Bool, is_new: Bool) {
  if counted_before { @before += 1 }
  if counts_after { @after += 1 }
  match (counted_before, counts_after) {
    (false, true) => if is_new { @earned += 1 } else { @moved_in += 1 }
    (true, false) => @moved_out += 1
    (true, true) | (false, false) => {}
  }
}

pub fn split(
  library: Library,
  arrangements: Arrangements,
  tag: TagId,
  measure: Measure,
  period: Period,
) -> Growth {
  (start, end) = (period.start(), period.end())
  (first, last) = (arrangements.before(start), arrangements.before(end))
  first_scope = credit.scope_of(arrangements, first, first, tag)

  // An event's arrangement can be older than `first`, if the archive's clock was ahead.
  last_scope = credit.scope_of(arrangements, 0, last, tag)
  var growth = Growth {}
  for story in library.ever_tagged_with_any(first_scope.tags() + last_scope.tags()) {
    history = library.tag_history(story)
    was_under = first_scope.standing(history.before(start)).counts()
    standings = history.map(tags => last_scope.standing(tags))
    ends_under = standings.before(end).counts()
    for event in library.events(measure, story) {
      growth.add(
        counted_before: was_under and event.at < start,
        counts_after: ends_under and event.at < end,
        is_new: event.at >= start and standings.before(event.at).had(event),
      )
    }
  }

  growth
}
