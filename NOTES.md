# Notes
README.md explains the words that these rules use, and says what checks each numbered one. A *post*
is anything that the archive sends, and an *event* is a publication or a thanks.

## Rules that must always hold
1. A story counts once under a broad tag, however many paths lead there, and so do its thanks.
2. Undoing a merge restores exactly the counts and the trending list that would have existed
   without it.
3. A tag is never listed as trending because of reorganization alone.
4. No tag is its own ancestor, even by way of a synonym.
5. A tag's growth is exactly its new writing, plus its reorganization and what was restored, less
   what was removed.
6. A preview shows what the merge would really do, and changes nothing.
7. Nothing that was acknowledged is lost or counted twice, and an earlier arrangement never changes.
8. Refiling that leaves a story under a broad tag never turns that tag's new writing into
   reorganization, unless the story was there only by a merge that has been separated.
9. A tag is listed as trending only if it had more in the period than in the one before, leaving
   out marked spam.
10. No request succeeds with a query field that its route doesn't take, except on `/healthz`.
11. While a decision is dated more than a minute ahead, every count, trend, growth and trending list
    says so.
12. The case in which a tag was first typed never changes its place in a list.
13. Restoring a story or clearing a mark gives exactly the counts, trends and trending list that
    would have existed without that removal or mark, whatever was posted or decided in between.
14. A removal never puts a tag on the trending list, apart from making room under `limit`.
15. Marked spam adds to no number in any report.
16. A promotion changes no tag's counts, trend or growth.
17. A tag and its synonyms have exactly one main tag, which is one of them.
18. An empty optional query field gets the same reply as leaving it out, on every route.
19. No new tag is made of nothing but spaces, control characters and format characters.
20. A retagging never changes which tags had an already posted thanks, unless it's dated before that
    posting or replaces one with the same time.

## Other rules

### Requests
- The 400 for an unknown field comes after a 401 or a 403, and before any 404 or 409. Its `field`
  names the first one, unless that has an empty name, as in `?=1`. Names match exactly, case
  included, and a POST takes no query fields.
- A query field gets 400 if it's required and empty, or if it's sent twice, even with one empty.
- An optional field of a body that's null is taken as left out.

### Tags
- Tags that differ only in case, in outer spaces or in how an accent was typed are one tag.
- A tag exists once a story or a decision has named it, even a story that's spam. A report on any
  other gets 404.
- A new name that breaks rule 19 (Unicode's Cc and Cf) gets 400 `bad_request` in a post, a decision
  or a preview, and nothing of the request is saved. Other characters that may show nothing, such as
  U+3164 or a lone accent, make a tag.
- Trending tags with the same rise, and a preview's changes, go in the order of the lower-case form
  by which two spellings are one tag. It's compared character by character, in no language's own
  alphabet, so "é" comes after "z". `limit` cuts the list after that.

### Decisions
- A merge takes the tag's synonyms along, and keeps the target's main tag. The target may be a
  synonym, and the tag goes with that synonym if they're separated from the rest. A tag can't be
  merged with one that's above or below it, until it's unnested.
- Any volunteer may undo any merge or nesting. The undoing has to name the same two tags in the same
  order, whichever has been promoted since, or it gets 409 `not_merged` or `not_nested`. It doesn't
  bring back a decision that was refused in between.
- After a separation, each side has the main tag that it would have had without that merge (rule 2).
  So a promotion only holds among the tags that were its synonyms then by merges that still stand,
  and an earlier promotion may come back.
- Promoting a main tag gets 409 `already_main`, an unknown tag gets 404 `unknown_tag`, and a
  promotion with a `target` gets 400. A promotion isn't undone. To go back, promote the old tag.
- `GET /decisions` finds a promotion by either tag. Its `target` is the main tag that it replaced at
  the time, even after a separation.
- An earlier arrangement counts today's stories, tags and thanks, by the decisions that stood then.

### When a post happens
- A reader's thanks for a story count once, at the time that was posted first, and can't be
  withdrawn. A story that's retagged with no tags counts nowhere.
- A post can't be dated before its story's publication, or more than a minute ahead of the server.
- Retaggings may arrive in any order, and so may removals and restorations. The latest by `at`
  decides, even if it's dated ahead, and of two with the same time, the last to arrive. A repeat is
  kept under its own time, and one that's already outdone gets 204 too.
- An undated post gets the server's time, so it beats one that arrives later with an earlier date.
  It also follows some of its story's earlier posts, even in the same millisecond, after the clock
  was set back, or if they were dated ahead:
  - A thanks follows the publication and the retaggings.
  - A retagging follows those and the thanks, even marked ones, but doesn't wait for the date of
    a thanks.
  - A removal or a restoration follows the publication and the other removals and restorations. It
    neither waits for retaggings and thanks nor delays them.
- An event that's dated at the very moment of a decision or a retagging comes before it. A removal
  or a restoration at midnight belongs to the day that starts then.
- An event that's dated ahead keeps its date in trends and periods, but is judged by the decisions
  that stood when it was posted. So two stories with the same date can differ.
- A thanks that's dated ahead is also judged by its story's tags when it was posted. A retagging
  that was posted before it goes by its date. One that's posted after it comes after it, unless it's
  dated before the thanks was posted, or replaces one with the same time, whose place it takes.
- Decisions can't be backdated, so stories that are imported with earlier times reach a broad tag by
  reorganization.

### What's new, and what's trending
- A tag *had* an event if the story counted under it at that moment, by the story's tags and the
  decisions that stood then, and whether or not it was removed. A nesting that was undone later
  still counts for this. A merge that has been separated in the report's arrangement doesn't, even
  if the same two tags were merged again. If the report's arrangement is older than the event, it
  stands in for the one at that moment.
- A tag *earns* an event if it had it, and the story counts under it in the end, by any path, even
  if it was out of the tag in between. For growth, the end is the tags and the arrangement at the
  period's end. For trending, it's the story's present tags and the report's arrangement.
- In growth, what's new is what the tag earned. `before` and `after` are the counts that it really
  had then, so they show a separated merge on the days that it stood.
- In the trending list, `recent` is what the tag earned in the period. `previous` counts each event
  of the equally long period before, if the tag had it, or if the story's tags, then or now, are
  under the tag in the report's arrangement. Any rise of 1 or more is trending, and a period that
  ends today is compared with a whole one.
- So a decision can change which tags are listed, though it never credits one with an event that
  happened outside it:
  - A merge or a nesting can return a tag to the list, by bringing back stories whose events it had.
  - Merging a trending tag into a quiet one takes the first off, and doesn't put the second on.
  - An undoing can list a tag that did rise, by taking out of `previous` what the tag never had.
  - A promotion may list its tag, or take the old main tag off, with the same numbers for each.

### Removals and spam
- Nothing is erased by a removal or a mark, and clearing one never clears another. The story keeps
  its id and its tags, and takes retaggings and thanks, which count once it's back. So `counted` is
  false only for a repeat.
- A removed story and its thanks are in no count, trend or preview, under any arrangement. It earns
  nothing in the trending list, whatever the period, but it still counts in `previous`.
- Growth keeps the history of removals. `before` and `after` leave out the stories that stood
  removed at those moments, and what's new leaves out those that stood removed at the end.
  - `removed` is the part of `before` whose story stands removed at the period's end, whatever
    became of its tags.
  - `restored` is the part of `after` that's dated before the period, and whose story stood removed
    at its start, however it came under the tag.
- Spam is a marked story with its thanks, and all of a marked reader's thanks, earlier or later.
  It's left out of past growth and `previous` too, so a mark may list a tag that really rose.
- A mark has no date, and the last to arrive decides. A reader may be marked before thanking
  anything. A mark that names both a story and a reader, or neither, gets 400 `bad_mark`.

### After a wrong clock
- A decision is dated by the server's clock, but never before the previous decision. So if one is
  made while the clock is ahead, every later one gets that date too, until the clock catches up.
- The warning of rule 11 is `decisions_ahead`, which is the number of such decisions, whatever was
  asked for. It's in a successful `POST /decisions` too, where a retry under an idempotency key gets
  the number as it first was. With no such decisions, the field is absent.
- Those decisions are in today's arrangement, and in one that's asked for by number. They're left
  out of whatever goes by an earlier date:
  - growth for a period that ends before their date, so a tag may count 2 stories with no growth;
  - an `arrangement` that's given as a date before theirs, even today's;
  - what a tag had at an event whose `at` is before their date. An undated event is judged with
    them.
- Once the clock has caught up, the warning goes, but they keep their wrong date, and are still left
  out in those three ways. Growth shows all that they had moved by then as reorganization on that
  date, even stories that were written after they were really made.
- An undated post that was made while the clock was ahead keeps its wrong date too, and
  `decisions_ahead` never counts it.

### Older saved data
- A tag with nothing to see that was saved before rule 19 keeps working everywhere.
- A thanks that was saved before rule 20 is judged by its story's tags at its date alone.
