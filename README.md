# Totals Under Changing Tags

This is an HTTP service that counts a fan fiction archive's stories and readers' thanks by tag. Authors invent their own tags, and volunteers tidy them later, so a tag's count can jump when nobody has written anything. The service keeps the counts right, and tells real growth from tidying.

The archive posts each publication, retagging and thanks. It can also take a story down, put it back, and mark a story or a reader as spam. The volunteers post *decisions*. They *merge* two tags to make them synonyms, or *nest* a tag under a broader one, and they can undo either.

- An **arrangement** is how the tags stand after some decision. Decisions are numbered from 1, so arrangement 0 is before any of them. You can ask for counts under today's arrangement or an earlier one.
- A **main tag** is the one that stands for a set of synonyms, which all have the same counts. Only a main tag can be merged into another, or be listed as trending or in a preview. A volunteer can *promote* a synonym to take its place. A tag with no synonyms is its own main tag.
- **New writing** is the part of a tag's growth in a period that was written for it. Those stories counted under the tag when they were published, and count there at the period's end.
- **Reorganization** is the part that came or went because of a later decision or retagging. Thanks are split in the same way.
- A tag is **trending** if its new writing in a period is more than all that it had from the period before.

SPEC.md is the owner's brief, and NOTES.md has the exact rules by subject. This page ends with the [routes](#routes), the [limits](#limits) and the [measured sizes](#size).

## Running it

Build the server, and start it with a token for the archive and one for a volunteer:

    stet build
    ARCHIVE_TOKENS=archive:[REDACTED] \
    VOLUNTEER_TOKENS=vera:[REDACTED] tmp/main

Each of those settings is a comma-separated list of `name:token`. The server listens on `HOST` and `PORT` (127.0.0.1:8080), and saves its data in the folder `DATA` (data/).

In another shell, publish a story tagged Spirk, file that tag under Star Trek, and publish a second story:

    archive() { curl -sH 'authorization: Bearer [REDACTED]' -w '\n' "127.0.0.1:8080$@"; }
    vera() { curl -sH 'authorization: Bearer [REDACTED]' -w '\n' "127.0.0.1:8080$@"; }

    archive /publications --json '{"story":"1","tags":["Spirk"]}'
    archive /thanks --json '{"story":"1","reader":"ann"}'
    vera /decisions --json '{"action":"nest","tag":"Kirk/Spock","target":"Star Trek"}'
    vera '/merge-preview?tag=Spirk&target=Kirk/Spock'
    vera /decisions --json '{"action":"merge","tag":"Spirk","target":"Kirk/Spock"}'
    archive /publications --json '{"story":"2","tags":["Spirk","Star Trek"]}'

Star Trek now counts both stories, and counts the second only once. Under arrangement 1, before the merge, it counts just the second:

    archive '/counts?tag=Star+Trek'
    # {"tag":"Star Trek","main_tag":"Star Trek","arrangement":2,"stories":2,"thanks":1}
    archive '/counts?tag=Star+Trek&arrangement=1'
    # {"tag":"Star Trek","main_tag":"Star Trek","arrangement":1,"stories":1,"thanks":0}

The first story came to Star Trek by the merge, so only the second is new writing, and only that one makes it trend:

    archive '/growth?tag=Star+Trek'
    # … "stories":{"before":0,"new_writing":1,"reorganization":1,"restored":0,"removed":0,"after":2} …
    archive /trending
    # … {"tag":"Star Trek","recent":1,"previous":0,"rise":1} …

## What's proved
`stet prove` proves these for every input. The numbers are those of the rules in NOTES.md, which also defines exactly what a tag *had* and what it *earned*.
- **Counts (1).** A tag counts exactly the stories that have it, a synonym of it or a tag below it, and aren't removed or marked. Each counts once, and so do its thanks, in a count and in a trend. A story's tags are those of the retagging with the latest time, or else its first ones.
- **Undoing (2).** Just after a merge is separated, the counts, the main tags and the trending list's tags and numbers are what they would have been without it, given the same posts and other decisions, in the same order. Those decisions would all have been accepted without the merge too, apart from promoting a tag that would already have been a main tag.
- **Trending (3, 9).** The trending tags are exactly the main tags whose `recent` is more than their `previous`, each once and with the right numbers. Each had a publication or a thanks in the period, and had more of them than in the period before.
- **Decisions (4).** No route can make a tag its own ancestor, even by way of a synonym, in any arrangement. A merge or a nesting adds just its own link between two tags, and an undoing removes just the one that it names. A decision is refused just when it:
  - would make a tag its own ancestor;
  - repeats a merge or a nesting that stands, or undoes one that doesn't;
  - merges two synonyms, or a tag that isn't a main tag;
  - or promotes a main tag.
- **Promotions (16, 17).** In every arrangement, a tag and its synonyms have exactly one main tag, which is one of them, and looking it up never gives another. A promotion makes its tag the main one, records the one that it replaced, and leaves unrelated tags alone. It changes no tag's counts or growth, or the stories in its trend. No decision changes an earlier arrangement's main tags.
- **Growth (5, 8).** `before` and `after` are what the tag counted at the period's start and end. What's new is exactly what it earned, `removed` and `restored` are as NOTES.md defines them, and reorganization is the rest. What a tag had is what it really counted at the time, however it was refiled afterward, unless a merge that stood then has been separated.
- **Previews (6).** A preview is refused just when its merge would be, for the same reason. Otherwise it lists each main tag whose counts the real merge would change, with both counts, and no other.
- **What's saved (7).** No route removes or rewrites a tag, a publication, a thanks or a decision, apart from marking a decision as undone. None deletes a retagging, a removal or a restoration, and a request replaces at most one of each. All of that is also checked on every write. A retagging is saved under its own story and time, and a repeated thanks changes nothing.
- **Thanks and retaggings (20).** An undated thanks follows the story's retaggings. A thanks starts with the tags that the story has at its date, by the retaggings that were already posted. No later retagging changes those, unless it's dated before the thanks was posted, or replaces one with the same time.
- **Removals (13, 14).** A removal or a restoration is saved under its own story and time, and changes nothing else. The latest by time decides, and an undated one always takes effect. No removal makes a tag trend. A restored story or a cleared mark leaves no trace in the counts, the events in a trend, or the trending list's tags and numbers.
- **Spam (15).** Making or clearing a mark changes that mark and nothing else. Every report is worked out from just the publications and thanks that aren't marked.
- **New tags (19).** No route saves a new tag that the check finds to have nothing to see.
- **Query fields (10).** No route but `/healthz` succeeds, or reads or changes the data, until its query has passed the check for unknown fields.

The proofs rely on two things. One is that the store gives back what was saved, though the trending list checks on every call that it's given no publication from outside its two periods, and no thanks twice. The other is that this program wrote the data. A new store is proved to be valid, and every route to keep it so, but nothing checks the data that's already on disk.

## What's only tested
- Reading a request is only tested. That covers who may call, which posts are accepted, which tag, arrangement and period are meant, and that each route hands the right values to the proved code. It also covers which names the checks for unknown fields (10) and new tags (19) refuse, and empty fields (18).
- Writing a reply is only tested. That covers the tags' names, that `main_tag` is looked up for the right tag and arrangement, a list's order (12) and `limit`, `decisions_ahead` (11), and the JSON.
- Times are only tested, beyond the order given above. That covers which arrangement stood at a given time or event, which day a moment falls on, and what time an undated post gets. So it isn't proved that an undated retagging takes effect or doesn't wait for a thanks's date, that a retagging with an earlier date comes before a thanks, or that an undated removal follows the publication.
- It's only tested that a merge keeps the target's main tag, that looking up a main tag always finishes, and that a removal or a mark doesn't change how other posts are accepted and dated.
- It's only tested that the data outlasts a crash, and how long a report takes.

`stet test` runs the real server on a simulated disk and clock, with a file for each subject in src/scenes/. Besides plain cases, it has these:
- Random histories run on the server and on a plain model (src/model.tests), and every report has to agree. Some have bursts of posts in one millisecond, posts that are dated ahead, and a clock that's set back.
- Two sets of tags get the same random history, but one also gets a merge that's separated, spam and removals that are taken back, or promotions. Their reports have to agree in the end.
- Stories are refiled at random, and each tag has to keep as new just what raised its count when it was posted.
- Simulated crashes and disk faults may lose nothing that was acknowledged, and repeat no decision. Volunteers who act at once can't make a cycle or two main tags.

`stet test --scripts` also runs the built server on large and awkward data, by the scripts in test/.

## Routes

| Route | Who | Takes | Gives |
|-|-|-|-|
| `POST /publications` | archive | `story`, `tags`, [`at`] | 204 |
| `POST /retaggings` | archive | `story`, all of its `tags`, [`at`] | 204 |
| `POST /thanks` | archive | `story`, `reader`, [`at`] | `counted`, which is false for a repeat |
| `POST /removals` | archive | `story`, [`at`] | 204, even for a repeat |
| `POST /restorations` | archive | `story`, [`at`] | 204, even for a repeat |
| `POST /spam` | archive | `spam` (true to mark, false to clear), and either `story` or `reader` | 204, even for a repeat |
| `POST /decisions` | volunteer | `action`, `tag`, and `target` unless it's a promotion | 201, and the new `arrangement` |
| `GET /merge-preview` | volunteer | `tag`, `target` | The main tags whose counts would change, with both counts, or the merge's refusal |
| `GET /counts` | either | `tag`, [`arrangement`] | Its `main_tag`, `stories` and `thanks` |
| `GET /trend` | either | `tag`, [`from`, `to`, `arrangement`] | Its new stories and thanks on each day |
| `GET /growth` | either | `tag`, [`from`, `to`] | Its counts `before` and `after`, and the difference as what's new, `reorganization`, `restored` and `removed` |
| `GET /trending` | either | [`by`, `from`, `to`, `arrangement`, `limit`] | The rising main tags, steepest first. `by` is `stories` or `thanks` |
| `GET /decisions` | either | [`tag`, `after`, `limit`] | The decisions in order, each with its `number`, and `undone_by` if it was undone |
| `GET /healthz` | anyone | | 200 |

- A POST takes JSON, and may have an `idempotency-key` header, so that a retry within a day gets the first reply. A GET takes a query, in which a tag's ampersand is written `%26`.
- A refusal looks like `{"error":"own_ancestor","message":"…"}`. A field that the route doesn't take, in a query or a body, gets 400 `unknown_name`.
- `action` is `merge` (`tag` into `target`) or `nest` (`tag` under `target`). `separate` and `unnest` undo those, and `promote` makes `tag` the main tag of its synonyms.
- `arrangement` is a decision's number, or a date, for how the tags stood at its end. The default is today's arrangement.
- `from` and `to` are dates in UTC, and both are included. By default `to` is today, and the period is seven days.
- `at` is an RFC 3339 time, and is now by default. An archive should date all of its posts or none, since an undated one beats a later one from a clock that's behind.
- If the server's clock was wrong, reports have `decisions_ahead` for as long as some decisions are dated ahead. NOTES.md says what that changes.

## Limits
- A tag has at most 200 characters as it's sent, a story has at most 200 tags, and a story's or a reader's id has at most 200 bytes.
- A trend covers at most a century. A list has at most 1,000 rows, and by default has 20 trending tags or 100 decisions.
- Only memory limits a story's retaggings, removals and restorations, the marks, or a day's posts and their keys. When it's full, posts get 507, and so do removals and marks.
- A tag is shown as it was first spelled, even by a spammer. Marking the story doesn't change that, and volunteers can't choose another spelling.
- A story is published once, so its date can't be corrected. Publishing it again gets 409, even after removing it.

## Size
All of the data is in memory, along with a day's idempotency keys, and each write is on disk before its reply. Nothing is cached. With 150,000 stories of ten tags each, 600,000 thanks and 56,000 decisions, the server took 200 MB. These times were measured on four cores, with 150,000 stories unless a row says otherwise:

| Request | Time |
|-|-|
| A report on a small tag | 1 ms |
| A report on a tag over every story | 0.3 to 1.9 s |
| The same, with 20,000 marked readers, 15,000 marked stories and 30,000 removed ones | up to twice that |
| The trending list, with half of the stories and all of the thanks and decisions in one week | 1 to 2 s, or 2 to 3.5 s by thanks |
| Marking a reader who had thanked every story | 5 ms |
| A promotion among 5,000 synonyms, half of which had been promoted | 18 ms, and 14 ms for their counts |
| A preview, with every story under 300 or 4,000 broader tags | 0.2 s |
| The same, if those tags all have another 150,000 stories | 2 s for 300, and 20 s for 4,000 |

A report gets 30 s and 256 MB. If one caller asks for many slow reports at once, some get 429: 8 all finished, and of 40, about half did.

The trending list takes memory for each story in its two periods, and for each different tag on those, and gets 507 when that runs out, whatever its `limit`. These are the most that were measured to work:

| Each story's tags | Stories | Different tags | Time | Got 507 at |
|-|-:|-:|-:|-:|
| 10 common ones | 1,040,000 | 100 | 2 s | 1,080,000 |
| 10 common ones, all nested under broader ones | 640,000 | 100 | 6 s | 680,000 |
| 7 common ones, and 3 of its own | 520,000 | 1,560,000 | 2 s | 525,000 |
| The same, with the common ones nested and 56,000 of the others merged | 520,000 | 1,560,000 | 5 s | 540,000 |
| 10 of its own | 208,000 | 2,080,000 | 2 s | 220,000 |
| 200 of its own | 15,000 | 3,000,000 | 2 s | 16,000 |

A tag that a decision has named takes more memory and time than one that none has, and a list by thanks also holds each thanks in its two periods. slow/full_archive.stet checks the fourth row, by stories and by thanks. It takes two minutes, so `stet test` leaves it out. To run it:

    stet build && stet build slow/full_archive.stet -o tmp/full_archive
    top=$PWD; cd "$(mktemp -d)"
    PROGRAM=$top/tmp/main PORT=8090 URL=http://127.0.0.1:8090 $top/tmp/full_archive
