// The rule for a table that holds each story's history, with a row for each time.
import server/store
import ./stories { StoryNumber }

type StoryAndTime = (StoryNumber, Moment)

// Whether a change has only added rows, or else has replaced one row and done nothing more. A post
// replaces the one with the same time, but no change may remove a row or rewrite the past
// wholesale.
pub inline fn replaces_at_most_one_row<V: Equal + Copy + Owned, By: store.Indexes<StoryAndTime, V>>(
  rows: store.Table<StoryAndTime, V, store.InMemory, By>,
  earlier: store.Table<StoryAndTime, V, store.InMemory, By>,
) -> Bool {
  rows.all_changes(earlier, (key, old_row, new_row) => {
    if old_row is none { return true }
    new_row is not none and rows.all_changes(earlier, (other, _, _) => other == key)
  })
}
