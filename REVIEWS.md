# Reviews

## 2027-01-09, second review, at b3e3cd4
One new bug, in how long a preview takes. No wrong count, lost data or panic was found. The bug in
the first review, below, is still there.

### Bugs
1. **A merge into a popular tag that's under a few hundred broader ones can't be previewed.**
   - Input: 150,000 stories tagged Original Characters, with two thanks each, and one story tagged
     OCs. Nest Original Characters under each of Fandom 0 to Fandom 299. Then ask for
     `GET /merge-preview?tag=OCs&target=Original+Characters`, on an idle server.
   - Right answer: 200 within seconds, with each fandom going from 150,000 stories to 150,001.
     SPEC.md lets a tag be under "one or more broader ones", and has the service preview merges.
     README.md's "Size" gives 0.3 to 1.9 s for the reports on a tag over this many stories, and names
     no limit on previews or on broader tags. The merge moves one story, and itself took 2 ms.
   - What it did: 504 `unavailable` after 30 s, and again after a restart. So did previewing a new
     tag with no stories, which changes no fandom's counts. The request has nothing to narrow, so a
     volunteer has to merge without a preview. It took 1.3 s with 10 fandoms, 12 s with 100 and 25 s
     with 200, while one fandom's `/counts` took 0.06 s.
   - On a small archive: with 20,000 stories in 3,000 tags under Reader, a preview of merging a new
     tag into Reader took 11 s with Reader under 1,000 fandoms, and got 504 with 4,000.

### For the owner to decide
README.md or NOTES.md allows each of these. Each was seen, and could hurt a user.
1. **The trending list can fail at half the size that README.md gives,** when authors invent tags, as
   SPEC.md says they do. With ten tags on a story, three of them its own, it worked with 200,000
   stories in the period, and got 507 with 250,000, even with `limit=1`. With only common tags,
   480,000 worked. README.md doesn't say that the limit depends on how many different tags there are.
2. **A spammer can choose for good how a tag is shown.** A story tagged "sTaR tReK" was marked as
   spam, and three real ones were tagged "Star Trek". The trending list showed "sTaR tReK". Promoting
   "Star Trek" got 409 `already_main`, and merging the two got 409 `already_synonyms`. Should
   volunteers be able to choose the spelling?
3. **A publication's wrong date can't be corrected.** One dated `0001-01-01T00:00:00Z`, which is what
   an unset time is in some languages, got 204. It's in this week's `before`, and not its
   `new_writing`. Publishing it again got 409, even after removing it.
4. **When memory is full, nothing can be taken down, and `/healthz` still gets 200.** With
   `STET_MEMORY` at 120 MiB, publications got 507 after 205,000 stories. So did removals and spam
   marks, and a broad tag's counts got 503. After a restart those posts were accepted, but those counts
   still got 503. Should a takedown work even then?

### What was tried
- Upgrades. Random histories were saved by the programs at fcd4e0f, 8cd8c58 and bd8a095, stopped or
  killed, and opened by today's. About 16,000 replies agreed, leaving out those whose rule has changed
  since fcd4e0f. Old idempotency keys got their first replies, and old merges could be promoted.
  Going back to bd8a095 after a promotion refused to start, and harmed nothing.
- Tags made from each of 14,000 characters, against Python's case folding and normal forms, and each
  space, control and combining character alone, at a tag's edge and 200 times over.
- Lopsided data: 1,500,000 thanks on one story and then an undated retagging, 30,000 synonyms of one
  tag, a tag under 4,000 others, and a million tags that were each used once.
- A data file that can't grow: posts got 507, reports went on, and each retry counted once when there
  was room again. Twelve kills while the data grew to 480,000 stories lost none.
- Events a microsecond apart just before midnight, posted out of order, and then a restart.
- Malformed bodies, query fields and idempotency keys, other methods, and clashing or missing tokens.

## 2027-01-09, at 24d7a4d
One small bug. No wrong count, lost data or panic was found.

### Bugs
1. **An empty `by`, `limit` or `after` is refused, where it should get its default.**
   - Input, with either token, on any data: `GET /trending?by=`, `GET /trending?limit=`,
     `GET /decisions?after=` or `GET /decisions?limit=`. A form with a blank box sends these.
   - Right answer: 200, with the same reply as without the field. NOTES.md lists "A known query
     field with an empty value gets its default" among the rules that the owner has settled, and an
     empty `from`, `to` or `arrangement`, or `tag` on `/decisions`, does get it.
   - What it did: 400 `bad_request` for all four, with "by: it isn't one of the allowed values",
     "limit: it has to be an integer" or "after: it has to be an integer".

### For the owner to decide
README.md or NOTES.md allows each of these. Each was seen, and could hurt a user.
1. **A post made while the server's clock is ahead spoils its story until that date, with no
   warning.** With the simulated clock a year ahead, one story was retagged, one removed and one
   published, all undated. After the clock was put right:
   - A new undated thanks for the retagged story was in `/counts`, but not in this week's growth or
     trending list. No reply had `decisions_ahead`.
   - A restoration dated now got 204, and the removed story stayed out of the counts.
   - A thanks dated now for the published story got 409 `before_publication`.
2. **A takedown can be acknowledged and do nothing,** if the archive dates only some of its posts.
   After an undated restoration, a removal dated five seconds earlier got 204, and the story still
   counted. A retagging is lost in the same way. The owner has settled this for retaggings, but
   NOTES.md doesn't say so of removals. Should the reply say that the post had no effect?
3. **A separation made by mistake can't be fully put right.** Spirk was merged into Kirk/Spock, under
   Star Trek, and got three stories. Separating the two and merging them again at once turned Star
   Trek's `new_writing` of 3 into `reorganization`, and emptied the trending list.
4. **Merging a trending tag into a quiet one takes the topic off the list,** though its stories are
   still new. Promoting the merged tag brings it back, but only under its own name.
5. **The trending list stops working on a very large archive.** It answered in 8 s with 560,000
   stories in the period, and got 507 with 620,000, even with `limit=1`. With 150,000, of 40 lists
   asked for at once, 13 finished, 20 got 429 and 7 got 504 after 30 s.
6. **After Spirk is promoted, separating Kirk/Spock from it gets 409 `not_merged`,** though
   `/counts` shows Spirk as Kirk/Spock's main tag. This is the open question in NOTES.md.

### What was tried
- The built server against a separate model of README.md's rules, on 150 random histories of 160
  steps, with every kind of post and decision and a kill in each. Refusals, main tags, previews,
  counts, trends, growth and trending lists agreed in all of about 117,000 comparisons.
- In simulation, a promotion and a separation across several days, and a clock that's ahead.
- Odd tags (Greek, German, Turkish, Hangul, emoji, NUL, `&` and `+`), odd times and periods (the
  years 0 and 9999, a leap second, offsets), repeated and damaged fields, and the largest request.
- Every route with no token, a wrong one and each role. Idempotency keys repeated, reused and shared
  by two volunteers. Sixteen callers at once, thanking, promoting and closing a circle.
- A kill while busy (all 10,905 acknowledged stories were kept), a second server on the same data, a
  linked folder, and each data file cut short or removed. It refused to start, or lost no story.
- 500,000 stories, 300,000 thanks and 35,540 decisions, of which 5,000 were promotions. No report on
  its own took over 8 s, and a restart took 2 s.
