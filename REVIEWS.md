# Reviews

## 2027-01-09, at 24d7a4d
One small bug. No wrong count, lost data or panic was found.

### Bugs
1. **An empty `by`, `limit` or `after` is refused, where it should get its default.**
   - Input, with either token, on any data: `GET /trending?by=`, `GET /trending?limit=`,
     `GET /decisions?after=` or `GET /decisions?limit=`. A form with a blank box sends these.
   - Right answer: 200, with the same reply as without the field. NOTES.md lists "A known query
     field with an empty value gets its default" among the rules that the owner has settled, and an
     empty `from`, `to` or `arrangement`, or `tag` on `/decisions`, does get it.
   - What it did: 400 `bad_request` for all four, with "by: it isn't one of the allowed values",
     "limit: it has to be an integer" or "after: it has to be an integer".

### For the owner to decide
README.md or NOTES.md allows each of these. Each was seen, and could hurt a user.
1. **A post made while the server's clock is ahead spoils its story until that date, with no
   warning.** With the simulated clock a year ahead, one story was retagged, one removed and one
   published, all undated. After the clock was put right:
   - A new undated thanks for the retagged story was in `/counts`, but not in this week's growth or
     trending list. No reply had `decisions_ahead`.
   - A restoration dated now got 204, and the removed story stayed out of the counts.
   - A thanks dated now for the published story got 409 `before_publication`.
2. **A takedown can be acknowledged and do nothing,** if the archive dates only some of its posts.
   After an undated restoration, a removal dated five seconds earlier got 204, and the story still
   counted. A retagging is lost in the same way. The owner has settled this for retaggings, but
   NOTES.md doesn't say so of removals. Should the reply say that the post had no effect?
3. **A separation made by mistake can't be fully put right.** Spirk was merged into Kirk/Spock, under
   Star Trek, and got three stories. Separating the two and merging them again at once turned Star
   Trek's `new_writing` of 3 into `reorganization`, and emptied the trending list.
4. **Merging a trending tag into a quiet one takes the topic off the list,** though its stories are
   still new. Promoting the merged tag brings it back, but only under its own name.
5. **The trending list stops working on a very large archive.** It answered in 8 s with 560,000
   stories in the period, and got 507 with 620,000, even with `limit=1`. With 150,000, of 40 lists
   asked for at once, 13 finished, 20 got 429 and 7 got 504 after 30 s.
6. **After Spirk is promoted, separating Kirk/Spock from it gets 409 `not_merged`,** though
   `/counts` shows Spirk as Kirk/Spock's main tag. This is the open question in NOTES.md.

### What was tried
- The built server against a separate model of README.md's rules, on 150 random histories of 160
  steps, with every kind of post and decision and a kill in each. Refusals, main tags, previews,
  counts, trends, growth and trending lists agreed in all of about 117,000 comparisons.
- In simulation, a promotion and a separation across several days, and a clock that's ahead.
- Odd tags (Greek, German, Turkish, Hangul, emoji, NUL, `&` and `+`), odd times and periods (the
  years 0 and 9999, a leap second, offsets), repeated and damaged fields, and the largest request.
- Every route with no token, a wrong one and each role. Idempotency keys repeated, reused and shared
  by two volunteers. Sixteen callers at once, thanking, promoting and closing a circle.
- A kill while busy (all 10,905 acknowledged stories were kept), a second server on the same data, a
  linked folder, and each data file cut short or removed. It refused to start, or lost no story.
- 500,000 stories, 300,000 thanks and 35,540 decisions, of which 5,000 were promotions. No report on
  its own took over 8 s, and a restart took 2 s.
