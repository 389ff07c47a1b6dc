# Notes

## Open questions
None.

## Rules that must always hold
1. A story counts once under a broad tag, however many paths lead there, and so do its thanks.
2. Undoing a merge restores exactly the counts and the trending list that would have existed
   without it.
3. A tag is never listed as trending because of reorganization alone.
4. No tag is its own ancestor, even by way of a synonym.
5. A tag's growth is exactly its new writing, plus its reorganization and what was restored, less
   what was removed.
6. A preview shows what the merge would really do, and changes nothing.
7. Nothing that was acknowledged is lost or counted twice, and an earlier arrangement never changes.
8. Refiling that leaves a story under a broad tag never turns that tag's new writing into
   reorganization, unless the story was there only by a merge that has been separated.
9. A tag is listed as trending only if it had more in the period than in the one before, leaving
   out marked spam.
10. No request succeeds with a query field that its route doesn't take, except on `/healthz`.
11. While a decision is dated more than a minute ahead, every count, trend, growth and trending list
    says so.
12. The case in which a tag was first typed never changes its place in a list.
13. Restoring a story or clearing a mark gives exactly the counts, trends and trending list that
    would have existed without that removal or mark, whatever was posted or decided in between.
14. A removal never puts a tag on the trending list, apart from making room under `limit`.
15. Marked spam adds to no number in any report.
16. A promotion changes no tag's counts, trend or growth.
17. A tag and its synonyms have exactly one main tag, which is one of them.
18. An empty optional query field gets the same reply as leaving it out, on every route.
19. No new tag is made of nothing but spaces, control characters and format characters.
20. A retagging never changes which tags had an already posted thanks, unless it's dated before that
    posting or replaces one with the same time.

## Other rules
The owner has settled these:
- An event that's dated ahead is judged by the decisions that stood when it was posted. So two
  stories with the same date can differ, if a decision was made between their posts.
- Undoing a merge doesn't bring back a decision that was refused because of it.
- Growth still shows a separated merge on the days that it stood.
- An undated retagging, removal or restoration beats one that arrives later with an earlier date. The
  reply to that one is still 204.
- After a promotion, a separation still names the two tags as the merge did. The reverse gets 409
  `not_merged`.

The rest:
- Merging a trending tag into a quiet one takes the first off the trending list, and doesn't put the
  second on it for events that it never had.
- An undoing can list a tag that did rise. Nesting a tag adds its past to the broad one's `previous`,
  and unnesting it takes back what the broad one never had.
- An earlier arrangement counts today's stories, with today's tags and thanks, by the decisions that
  stood then. Growth gives the counts that a tag really had on earlier days.
- Nothing is erased by a removal or a mark, and a single thanks can't be withdrawn. A story that's
  retagged with no tags counts nowhere.
- A removed story keeps its id and its tags. Its retaggings and thanks are accepted as before, and
  count once it's restored. What a tag had takes no notice of removals.
- Removals and restorations may arrive in any order. The latest by `at` decides, even if it's dated
  ahead, and of two with the same time, the last to arrive. A repeat is kept under its own time.
- An undated removal or restoration follows the story's publication and the removals and
  restorations that were already posted. It neither waits for retaggings and thanks nor delays them.
- A removal or a restoration at midnight belongs to the day that starts then.
- A mark has no date, and the last to arrive decides. A reader may be marked before thanking
  anything. A `story` or a `reader` that's null is taken as left out, as an `at` is.
- Marks change no reply to any post, so `counted` is false only for a repeat. Tags that only spam
  named still exist.
- Marks and removals are independent. Clearing one never clears another.
- Tags that differ only in case, in outer spaces or in how an accent was typed are one tag, which is
  shown as it was first spelled.
- Trending tags with the same rise, and a preview's changes, go in the order of the lower-case form
  by which two spellings are one tag. It's compared character by character, in no language's own
  alphabet, so "é" comes after "z". `limit` cuts the list after that.
- A tag exists once a story or a decision has named it. A report on any other gets 404.
- Promoting an unknown tag with nothing to see gets 400, as any decision on it does, and a report on
  it gets 404. Other characters that may show nothing, such as U+3164 or a lone accent, make a tag.
- Synonyms have the same counts, whichever of them a story or a nesting named.
- Only a main tag can be merged, and it takes its synonyms along. Merging it into a synonym is
  allowed, and it goes with that synonym if they're separated from the rest.
- After a separation, each side has the main tag that it would have had without that merge (rule 2).
  So a promotion only holds among the tags that were its synonyms then by merges that still stand,
  and an earlier promotion on the other side comes back.
- A promotion isn't undone, and a listed one keeps the `target` that it replaced at the time, even
  after a separation. An earlier arrangement keeps the main tags that it had.
- A promotion may put its tag on the trending list, or take the old main tag off, but each tag's
  `recent` and `previous` stay as they were.
- A tag can't be merged with one that's above or below it, until it's unnested.
- An undoing has to name the same two tags as the decision did, in the same order, and not their
  synonyms, whichever has been promoted since. Any volunteer may undo any merge or nesting.
- Decisions can't be backdated, so stories that are imported with earlier times reach a broad tag by
  reorganization.
- A story is published once. A reader's thanks for it count once, at the time that was posted first.
- Retaggings may arrive in any order. The latest by `at` decides, and of two with the same time, the
  last to arrive.
- An event can't be before its story's publication, or more than a minute ahead of the server.
- An event that's dated at the very moment of a decision or a retagging comes before it.
- An undated thanks or retagging follows the story's retaggings that were already posted, even in the
  same millisecond, after the clock was set back, or if they were dated ahead. An undated retagging
  follows its thanks too, but doesn't wait for their dates. That includes marked thanks, since the
  mark may be cleared.
- A retagging that replaces one with the same time takes its place before any thanks that followed it.
- A thanks that was saved before rule 20 still goes by its date alone.
- Any rise of 1 or more is trending. A period that ends today is compared with a whole one, though
  today isn't over.
- A query field with an empty name, as in `?=1`, is unknown too. Its refusal has no `field`.
- A query field that's sent twice gets 400, even if one of the two is empty.
- Limits: 200 characters in a tag as it's sent, 200 tags on a story, 200 bytes in a story's or
  reader's id, a century in a trend, and 1,000 rows in a list (by default 20 trending tags, or 100
  decisions). Only memory limits a story's retaggings, removals and restorations, the marks, or a
  day's posts and their keys.
