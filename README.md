# Totals Under Changing Tags

An HTTP service that counts a fan fiction archive's stories and readers' thanks by tag, while volunteers merge, separate and nest the tags, and choose which synonym leads. It serves counts and trends under today's arrangement or an earlier one, splits growth into new writing and reorganization, and previews merges. The archive can take stories and spam down, and put them back. SPEC.md is the brief, and NOTES.md has the finer rules.

## Running it

    stet build
    ARCHIVE_TOKENS=archive:[REDACTED] \
    VOLUNTEER_TOKENS=vera:[REDACTED] tmp/main

Each setting is a comma-separated list of `name:token`. The server listens on `HOST` and `PORT` (127.0.0.1:8080), and saves its data in the folder `DATA` (data/). In another shell:

    archive() { curl -sH 'authorization: Bearer [REDACTED]' "127.0.0.1:8080$@"; }
    vera() { curl -sH 'authorization: Bearer [REDACTED]' "127.0.0.1:8080$@"; }

    archive /publications --json '{"story":"1","tags":["Spirk"]}'
    archive /thanks --json '{"story":"1","reader":"ann"}'
    vera /decisions --json '{"action":"nest","tag":"Kirk/Spock","target":"Star Trek"}'
    vera '/merge-preview?tag=Spirk&target=Kirk/Spock'
    vera /decisions --json '{"action":"merge","tag":"Spirk","target":"Kirk/Spock"}'
    archive /publications --json '{"story":"2","tags":["Spirk","Star Trek"]}'

    archive '/counts?tag=Star+Trek'                # 2 stories
    archive '/counts?tag=Star+Trek&arrangement=1'  # 1 story, without the merge
    archive '/growth?tag=Star+Trek'                # 1 by new writing, and 1 by reorganization
    archive /trending

    vera /decisions --json '{"action":"promote","tag":"Spirk"}'
    archive '/counts?tag=Kirk/Spock'               # the same 2 stories, with Spirk as main_tag

## Routes

| Route | Who | Takes | Gives |
|-|-|-|-|
| `POST /publications` | archive | `story`, `tags`, [`at`] | 204 |
| `POST /retaggings` | archive | `story`, all of its `tags`, [`at`] | 204 |
| `POST /thanks` | archive | `story`, `reader`, [`at`] | `counted`, which is false for a repeat |
| `POST /removals` | archive | `story`, [`at`] | 204, even for a repeat |
| `POST /restorations` | archive | `story`, [`at`] | 204, even for a repeat |
| `POST /spam` | archive | `spam` (true to mark, false to clear), and either `story` or `reader` | 204, even for a repeat. With both or neither, 400 `bad_mark` |
| `POST /decisions` | volunteer | `action`, `tag`, and `target` unless it's a promotion | 201, and the new `arrangement` |
| `GET /merge-preview` | volunteer | `tag`, `target` | The main tags whose counts would change, with both counts, or the merge's refusal |
| `GET /counts` | either | `tag`, [`arrangement`] | Its `main_tag`, `stories` and `thanks` |
| `GET /trend` | either | `tag`, [`from`, `to`, `arrangement`] | Its new stories and thanks on each day |
| `GET /growth` | either | `tag`, [`from`, `to`] | Its counts `before` and `after`, and the difference as what's new, `reorganization`, `restored` and `removed` |
| `GET /trending` | either | [`by`, `from`, `to`, `arrangement`, `limit`] | The rising main tags, steepest first. `by` is `stories` or `thanks` |
| `GET /decisions` | either | [`tag`, `after`, `limit`] | The decisions in order, each with its `number`, and `undone_by` if it was undone |
| `GET /healthz` | anyone | | 200 |

- A POST takes JSON, and may have an `idempotency-key` header, so that a retry within a day gets the first reply. A GET takes a query. A refusal is `{"error":"own_ancestor","message":"…"}`.
- A field that the route doesn't take, in a query or a body, gets 400 `unknown_name`, and `field` names the first one. Names match exactly, case included. A POST takes no query fields, and only `/healthz` ignores its query. This comes after a 401 or a 403, and before any 404 or 409. Write an ampersand in a tag as `%26`.
- An optional query field that's empty, as from a form's blank box, gets its default. A required one gets 400.
- A new tag that has nothing but spaces, control characters and format characters (Unicode's Cc and Cf) gets 400 `bad_request`, in a publication, a retagging, a decision or a preview, and nothing of the request is saved. One that's already saved keeps working.
- `action` is `merge` (`tag` into `target`) or `nest` (`tag` under `target`). `separate` and `unnest` undo those, given the same two tags. `promote` makes `tag` the main tag of all its synonyms.
- `arrangement` is a decision's number, for how the tags stood after it, or a date, for how they stood at its end. 0 is before any decision, and the default is today's.
- `at` is an RFC 3339 time, and is now by default. `from` and `to` are dates in UTC, and both are included. By default `to` is today, and the period is seven days.
- An archive should date all of its posts or none. An undated retagging gets the server's time, so it beats one that arrives later with an earlier date, as from an archive whose clock is behind. So does an undated removal or restoration, and the later post still gets 204.

**Main tags.** A tag and its synonyms have one *main tag*, which is the only one of them that can be merged into another tag, or be listed as trending or in a preview's changes. A merge keeps the target's main tag, and a promotion chooses another without changing any count, trend or growth. To go back, promote the old one.
- Promoting a main tag gets 409 `already_main`, an unknown tag gets 404 `unknown_tag`, and a `target` that isn't null gets 400.
- `GET /decisions` lists a promotion with the main tag that it replaced as its `target`, and finds it by either tag.
- A merge is still separated by naming its tags as it did. Each side then has the main tag that it would have had without that merge, so an earlier promotion may come back.

**What's new.** A tag *had* a publication or a thanks if the story counted under it at that moment, by the story's tags and the decisions that stood then.
- A nesting that was undone later still counts for this. A merge that has been separated, in the report's arrangement, is treated as never made, even if the same two tags were merged again.
- If the report's arrangement is older than the event, it stands in for the one at that moment.
- A thanks may be dated up to a minute ahead. It keeps that date in trends and periods, but is judged by the decisions that stood when it was posted, and the story's tags are treated alike. A retagging that's posted after the thanks comes after it, unless it's dated before the thanks was posted, or replaces an earlier retagging with the same time. An undated one doesn't wait for the thanks's date. A retagging that was posted before the thanks goes by its date.

A tag *earns* an event if it had it, and the story counts under it in the end, by any path, even if it was out of the tag in between. For growth, the end is the tags and the arrangement at the period's end. For trending, it's the story's present tags and the report's arrangement. Growth calls what the tag earned new, and everything else, apart from removals and restorations, reorganization. So a story that first comes under a tag by a later decision or retagging is reorganization for that tag.

A tag is trending if it earned more in the period (`recent`) than `previous`, which is for the equally long period before. That counts each event once, if the tag had it, or if the story's tags, then or now, are under the tag in the report's arrangement. So a merge or a nesting can return a tag to the list, by bringing back stories whose events it had, but never credits it with an event that happened outside it.

**Removals.** A removed story and its thanks are in no count, trend or preview, under any arrangement. In the trending list, a story that's removed now earns nothing, whatever the period, but it still counts in `previous`.

Growth keeps the history. `before` and `after` leave out the stories that stood removed at those moments, and what's new leaves out those that stood removed at the end. So `after` = `before` + new + `reorganization` + `restored` - `removed`.
- `removed` is the part of `before` whose story stands removed at the period's end, whatever became of its tags.
- `restored` is the part of `after` that's dated before the period, and whose story stood removed at its start, however it came under the tag.

**Spam** was never real. A marked story and its thanks, and all of a marked reader's thanks, earlier or later, are left out of every number in every report. That includes past growth and `previous`, so a mark may list a tag that really rose. Everything that this page says of stories and thanks in a report is about those that aren't marked.

**After a wrong clock.** A decision is dated by the server's clock, but never before the previous decision. So if one is made while the clock is ahead, every later one gets that date too, until the clock catches up. The service can't know which clock was right, so it accepts them, and warns. While any decision is dated more than a minute after its clock, the successful replies of `/counts`, `/trend`, `/growth`, `/trending` and `POST /decisions` have `decisions_ahead`, which is the number of such decisions, whatever was asked for. Otherwise the field is absent. A retry under an idempotency key gets its first reply, with the number as it was then.

Those decisions are in today's arrangement, and in one that's asked for by number. They're left out of whatever goes by an earlier date:
- growth for a period that ends before their date, so a tag may count 2 stories while its growth is all zeros;
- an `arrangement` that's given as a date before theirs, even today's;
- what a tag had at an event whose `at` is before their date, so that a nesting or a merge among them earns the tag nothing for it, in growth or in the trending list. An undated event is judged with them.

Once the clock has caught up, the field goes, but the decisions keep their wrong date, and nothing warns of it any more. Growth and arrangements by date still leave them out for the days in between. Growth shows all that they had moved by then as reorganization on that date, even stories that were written after they were really made. Events that are dated in between stay judged without them. An undated event that was posted while the clock was ahead keeps its wrong date too, and `decisions_ahead` never counts those.

## What's proved
The numbers are those of the rules in NOTES.md.
- **Counts (1).** A tag counts exactly the stories that have it, a synonym of it or a tag below it, and aren't removed or marked. Each counts once, and so do its thanks, in a count and in a trend. A story's tags are those of the retagging with the latest time, or else its first ones.
- **Undoing (2).** Just after a merge is separated, the counts, the main tags and the trending tags and numbers are what they would have been without it, given the same posts and the same other decisions, in the same order (src/undoing.stet). Those decisions would all have been accepted without the merge too, apart from promoting a tag that would already have been a main tag.
- **Trending (3, 9).** The trending tags are exactly the main tags that earned more than `previous`, each once, with both numbers as defined above. Each had a publication or a thanks in the period, and had more of them than in the period before.
- **Decisions (4).** No route can make a tag its own ancestor, even by way of a synonym, in today's arrangement or an earlier one. A merge or a nesting adds just its own link between two tags, and an undoing removes just the one that it names. A decision is refused just when it:
  - would make a tag its own ancestor;
  - repeats a merge or a nesting that stands, or undoes one that doesn't;
  - merges two synonyms, or a tag that isn't a main tag;
  - or promotes a main tag.
- **Promotions (16, 17).** In every arrangement, a tag and its synonyms have exactly one main tag, which is one of them, and looking it up never gives another. A promotion makes its tag the main one, records the one that it replaced, and leaves unrelated tags alone. It changes no tag's counts or growth, or the stories in its trend (src/promoting.stet). No decision changes an earlier arrangement's main tags. That the lookup always finishes, and that a merge keeps the target's main tag, are only tested.
- **Growth (5, 8).** `before` and `after` are what the tag counted at the period's start and end, what's new is exactly what it earned, `removed` and `restored` are as defined above, and reorganization is the rest. What a tag had is what it really counted at the time, however it was refiled afterward, unless a merge that stood then has been separated.
- **Previews (6).** A preview is refused just when its merge would be, for the same reason. Otherwise it lists each main tag whose counts the real merge would change, with both counts, and no other.
- **What's saved (7).** No route removes or rewrites a tag, a publication, a thanks or a decision, apart from marking a decision as undone. None deletes a retagging, a removal or a restoration, and a request replaces at most one of each. All of that is also checked on every write. A retagging is saved under its own story and time, and a repeated thanks changes nothing. An undated thanks follows the story's retaggings. That the data outlasts a crash is only tested.
- **Thanks and retaggings (20).** A thanks starts with the tags that the story has at its date, by the retaggings that were already posted. No later retagging changes those, unless it's dated before the thanks was posted, or replaces one with the same time. That an undated retagging doesn't wait for the thanks's date, and that one with an earlier date does come first, are only tested.
- **Removals (13, 14).** A removal or a restoration is saved under its own story and time, and changes nothing else. The latest by time decides, and an undated one always takes effect. No removal makes a tag trend, for any period or arrangement. A restored story or a cleared mark leaves no trace in the counts, the events in a trend, or the trending tags and numbers (src/restoring.stet). That a removal or a mark doesn't change how publications, retaggings and thanks are accepted and dated is only tested.
- **Spam (15).** Making or clearing a mark changes that mark and nothing else. Counts, trends, growth, previews and the trending list are worked out from just the publications and thanks that aren't marked.
- **New tags (19).** No route saves a new tag that the check finds to have nothing to see. Which characters it finds so, and the 400, are only tested.
- **Query fields (10).** No route but `/healthz` succeeds, or reads or changes the data, until its query has passed the check for unknown fields. That the check refuses just the right names is only tested.

**Where the proofs stop.** These are only tested:
- Reading a request: which tag, arrangement and period it means, and that each route hands the right values to the proved code.
- Times: which arrangement stood at a given time or event, which day a moment falls on, and what time an undated post gets, beyond the order given above. So it isn't proved that an undated retagging takes effect, or that an undated removal follows the publication.
- Which posts are accepted.
- Writing a reply: the tags' names, that `main_tag` is looked up for the right tag and arrangement, a list's order and `limit`, and the JSON.
- How long a report takes.

The proofs also rely on two things:
- The store gives back what was saved. The trending list checks on every call that it's given no publication from outside its two periods, and no thanks twice.
- The data was written by this program. A new store has no cycle, has merged only main tags, and has each story's tags agreeing with its retaggings, and every route is proved to keep it so. Nothing checks that of data that's already on disk.

## What's only tested
- Every report is compared with a plain model (src/model.tests) on random histories with removals, marks and promotions, sent over HTTP. Some histories come in bursts that share a millisecond, with events dated ahead, even into the next day, and a clock that's set back. Those runs also check that a merge or a nesting only puts a tag on the trending list by bringing back events that it had.
- One story's thanks and retaggings are dated at random around each other, and compared with the model (20).
- Longer histories of just merges, separations and promotions are compared with the model's main tags, in every arrangement.
- Without the model, a story is refiled at random, and each tag over it has to keep as new just the events that raised its count when they were posted. In the same way, a tag that's listed as trending has to have had more than in the period before.
- Two sets of tags get the same random history, with promotions, except for one merge. Once it's separated, their counts, main tags, growth and trending rows have to be the same.
- In the same way, one set also gets spam that's marked in the end, and removals and marks that are undone. Both have to give the same replies to their posts and end with the same reports, and no removal may list a tag.
- Or one set alone gets promotions. Both have to end with the same counts, trends and growth, and with one main tag for the same synonyms.
- Simulations check that crashes and disk faults lose no acknowledged thanks, retagging, removal, restoration, mark or promotion and repeat no decision, and that volunteers who act at once can't make a cycle or two main tags.
- `decisions_ahead` (11) is compared with the listed decisions' dates while the clock jumps at random. Whenever it's absent there, growth and today's arrangement by date have to agree with the counts.
- Tags that were first typed in a random order and case have to come in one order, in the trending list and in a preview (12).
- Every route that the server has is sent its own query fields, every other route's, and some near misses. Each combination of its own is also sent empty, and compared with leaving them out (18).
- Random names with nothing to see are sent wherever a tag can be named, and have to get the reply that a space gets (19). One that an earlier release saved has to keep working.
- Plain tests cover who may call what, how tags are spelled, which posts are refused, and that a preview saves nothing.
- Scripts run the built server on the largest request, on 110,000 posts with idempotency keys, on a bot that thanked 20,000 stories, on 1,000 synonyms that were each promoted, on trending lists among 250,000 stories and among 1,440,000 different tags, on previews under hundreds of broader tags in several shapes, and on stories that were retagged 500 times, where no report may take much longer than the posting did.

## Limits
- A tag keeps its first spelling, even a spammer's. Marking the story doesn't change that, and volunteers can't choose another.
- A publication's date can't be corrected. Publishing the story again gets 409, even after removing it.
- When memory is full, posts get 507, and so do removals and marks.

## Size
All of the data is in memory, along with a day's idempotency keys, and each write is on disk before its reply. With 150,000 stories of ten tags each, 600,000 thanks and 56,000 decisions, the server took 200 MB on four cores. A small tag's reports took about 1 ms, and those of a tag over every story 0.3 to 1.9 s. With half of the stories, all of the thanks and all of the decisions in one week, its trending list took 1 to 2 s by stories, or 2 to 3.5 s by thanks. Nothing is cached. With 150,000 stories, marking a reader who had thanked them all took 5 ms. With 20,000 marked readers, 15,000 marked stories and 30,000 removed ones, the broadest tag's reports took up to twice as long as with none. Among 5,000 synonyms, half of which had been promoted, a promotion took 18 ms and their counts 14 ms, where they had taken 7.

A preview counts the stories of its two tags once, however many broader tags they have. With 150,000 stories under 300 broader tags, or under 4,000, it took 0.2 s. What else is under each broader tag is counted for each, so it took 2 s when 300 of them all had another 150,000 stories, and 20 s when 4,000 did.

A report gets 30 s and 256 MB. The trending list takes memory for each story in its two periods, and for each different tag on those, and gets 507 when that runs out, whatever its `limit`. These are the most that were measured to work:

| Each story's tags | Stories | Different tags | Time | Got 507 at |
|-|-:|-:|-:|-:|
| 10 common ones | 1,040,000 | 100 | 2 s | 1,080,000 |
| 10 common ones, all nested under broader ones | 640,000 | 100 | 6 s | 680,000 |
| 7 common ones, and 3 of its own | 520,000 | 1,560,000 | 2 s | 525,000 |
| The same, with the common ones nested and 56,000 of the others merged | 520,000 | 1,560,000 | 5 s | 540,000 |
| 10 of its own | 208,000 | 2,080,000 | 2 s | 220,000 |
| 200 of its own | 15,000 | 3,000,000 | 2 s | 16,000 |

A tag that a decision has named takes more memory and time than one that none has, and a list by thanks also holds each thanks in its two periods. slow/full_archive.stet checks the fourth row, by stories and by thanks. It takes two minutes, so `stet test` leaves it out. To run it:

    stet build && stet build slow/full_archive.stet -o tmp/full_archive
    top=$PWD; cd "$(mktemp -d)"
    PROGRAM=$top/tmp/main PORT=8090 URL=http://127.0.0.1:8090 $top/tmp/full_archive

If one caller asks for many slow reports at once, some get 429: 8 all finished, and of 40, about half did.
