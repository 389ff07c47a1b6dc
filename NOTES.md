# Notes

## Open questions
SPEC.md is a short brief. These are the readings that were chosen, for the owner to confirm.

- **Is a new story that a later decision moves under a tag "new writing" for that tag?** No, it's
  reorganization. So merging a trending tag into a quiet one takes the first off the trending list
  and doesn't put the second on it, until more is written.
- **Is an author's retagging "reorganization"?** Yes, since nothing new was written.
- **Does "an earlier arrangement" also mean earlier stories?** No. It's today's stories, with
  today's tags and thanks, counted by the decisions that stood then. Growth gives the counts that a
  tag really had on earlier days.
- **Who may read?** Only the archive and the volunteers, by their tokens. The archive is expected
  to show the numbers to its readers.
- **Can a story be deleted, or thanks be withdrawn?** The spec has neither, so no. A story that's
  retagged with no tags counts nowhere.

## Rules that must always hold
1. A story counts once under a broad tag, however many paths lead there, and so do its thanks.
2. Undoing a merge restores exactly the counts that would have existed without it.
3. A tag is never listed as trending because of reorganization alone.
4. No tag is its own ancestor, even by way of a synonym.
5. A tag's growth is exactly its new writing plus its reorganization.
6. A preview shows what the merge would really do, and changes nothing.
7. Nothing that was acknowledged is lost or counted twice, and an earlier arrangement never changes.
