// A slow, plain version of the service, written from README.md and NOTES.md. It calls none of the
// real code. Its time is a count of milliseconds since 2027-03-01T00:00Z, and its tags are numbers.

pub const tag_count = 6
pub const one_minute = 60_000
pub const one_day = 1440 * one_minute

pub data Link { is_merge: Bool, tag: Int, target: Int }
pub data Tagging { at: Int, tags: List<Int> }

// A publication or a thanks, and the arrangement that stood at it. It arrived at the time `posted`,
// after that many of its story's taggings.
pub data Event { at: Int, version: Int, posted: Int, earlier_taggings: Int = 1 }

// A removal, or a restoration.
pub data Change { at: Int, is_removed: Bool }

// The first tagging is the publication's. The others, and the changes, are in the order that they
// arrived.
pub data Story {
  published: Event,
  taggings: List<Tagging>,
  thanks: Map<Int, Event> = Map(),
  changes: List<Change> = [],
  is_spam: Bool = false,
}

// Each link that stands, with the number of the decision that made it. If this arrangement came of
// a promotion, `promoted` is its tag.
pub data Arrangement { at: Int, links: Map<Link, Int>, promoted: Int? = none }

pub data Model {
  stories: List<Story> = [],
  spam_readers: Set<Int> = Set(),
  arrangements: List<Arrangement> = [Arrangement { at: -1, links: Map() }],
}

pub fn is_under(links: [Link], tags: [Int], broad: Int) -> Bool {
  var reached = Set.of(tags)
  for _ in 0..tag_count {
    for link in links {
      if reached.has(link.tag) { reached.add(link.target) }
      if link.is_merge and reached.has(link.target) { reached.add(link.tag) }
    }
  }

  reached.has(broad)
}

// Each tag's main tag. The history is run again without the merges that have been separated.
pub fn Model.main_tags(self, version: Int) -> List<Int> {
  var mains = List.filled_by(tag_count, tag => tag)
  for number in 1..=version {
    if @arrangements[number].promoted is some(tag) {
      mains = mains.map(main => if main == mains[tag] { tag } else { main })
    }

    for link, made in @arrangements[version].links {
      if link.is_merge and made == number {
        mains = mains.map(main => if main == mains[link.tag] { mains[link.target] } else { main })
      }
    }
  }

  mains
}

pub fn Model.is_main(self, version: Int, tag: Int) -> Bool { @main_tags(version)[tag] == tag }

pub fn Model.may_add(self, new: Link) -> Bool {
  links = @links(@latest())
  if links.has(new) { return false }
  if new.is_merge and not @is_main(@latest(), new.tag) { return false }
  if new.is_merge and is_under(links.filter(link => link.is_merge), [new.tag], new.target) {
    return false
  }

  all = links + [new]
  all.all(link => link.is_merge or not is_under(all, [link.target], link.tag))
}

pub fn Model.links(self, version: Int) -> List<Link> { @arrangements[version].links.keys() }

pub fn Model.latest(self) -> Int { @arrangements.size - 1 }

// Makes the link, or undoes it if it stands.
pub fn Model.toggle(edit self, link: Link, at: Int) {
  var links = copy @arrangements[@latest()].links
  if links.swap_remove(link) is none { links[link] = @arrangements.size }
  @arrangements.push(Arrangement { at: max(at, @arrangements[@latest()].at), links })
}

pub fn Model.promote(edit self, tag: Int, at: Int) {
  last = @arrangements[@latest()]
  @arrangements.push(Arrangement { at: max(at, last.at), links: last.links, promoted: tag })
}

pub fn Story.tags_before(self, moment: Int) -> List<Int> {
  var latest = @taggings[0]
  for tagging in @taggings {
    if latest.at <= tagging.at < moment { latest = tagging }
  }

  latest.tags
}

// A retagging that arrived after the event comes after it, unless it's dated before the event was
// posted, or replaces an earlier one.
fn Story.tags_at(self, event: Event) -> List<Int> {
  (earlier, later) = (@taggings[..event.earlier_taggings], @taggings[event.earlier_taggings..])
  also_first = later.filter(tagging => {
    tagging.at < event.posted or earlier[1..].any(replaced => replaced.at == tagging.at)
  })

  Story { ..self, taggings: earlier + also_first }.tags_before(event.at)
}

fn Story.is_removed_before(self, moment: Int) -> Bool {
  var latest = Change { at: @published.at, is_removed: false }
  for change in @changes {
    if latest.at <= change.at < moment { latest = change }
  }

  latest.is_removed
}

// The story's publication or its thanks, apart from spam.
fn Model.events(self, story: Story, of_thanks: Bool) -> List<Event> {
  if story.is_spam { return [] }
  if not of_thanks { return [story.published] }
  story.thanks.filter((reader, _) => not @spam_readers.has(reader)).values()
}

// When an undated removal or restoration happens.
pub fn Story.time_of_undated_change(self, now: Int) -> Int {
  var at = max(now, @published.at + 1)
  for change in @changes { at = max(at, change.at + 1) }
  at
}

// When an undated event happens. It follows the story's taggings, and a retagging follows its
// thanks too, though it doesn't wait for the date of one.
pub fn Story.time_of_undated(self, is_retagging: Bool, now: Int) -> Int {
  var at = now
  for tagging in @taggings { at = max(at, tagging.at + 1) }
  if is_retagging {
    for event in @thanks.values() { at = max(at, min(event.at, event.posted) + 1) }
  }

  at
}

pub const never_yet = 1 << 40

// The stories, or thanks, from `start` until before `end`, by today's tags.
pub fn Model.count(
  self,
  links: [Link],
  tag: Int,
  of_thanks: Bool,
  start: Int = -never_yet,
  end: Int = never_yet,
) -> Int {
  standing = @stories.filter(story => not story.is_removed_before(never_yet))
  under = standing.filter(story => is_under(links, story.tags_before(never_yet), tag))
  under.sum(story => @events(story, of_thanks).count(event => start <= event.at < end))
}

pub fn Model.version_before(self, moment: Int) -> Int {
  @arrangements[1..].count(arrangement => arrangement.at < moment)
}

// What a report says about the decisions that are dated more than a minute after `now`.
pub fn Model.decisions_ahead(self, now: Int) -> Int? {
  count = @arrangements[1..].count(arrangement => arrangement.at - now > one_minute)
  if count == 0 { none } else { count }
}

// The stories that the tag really had just before `moment`.
fn Model.stories_before(self, tag: Int, moment: Int) -> List<Story> {
  links = @links(@version_before(moment))
  standing = @stories.filter(story => not story.is_removed_before(moment))
  standing.filter(story => is_under(links, story.tags_before(moment), tag))
}

fn Model.count_before(self, stories: [Story], of_thanks: Bool, moment: Int) -> Int {
  stories.sum(story => @events(story, of_thanks).count(event => event.at < moment))
}

// Whether the story counted under the tag at the event, for a report on the arrangement `version`.
// A merge that no longer stands there was never made, even if a later one is just like it.
fn Model.had(self, version: Int, tag: Int, story: Story, event: Event) -> Bool {
  reported = @arrangements[version].links
  then = @arrangements[min(event.version, version)].links
  links = then.filter((link, made) => not link.is_merge or reported.get(link) == made).keys()
  is_under(links, story.tags_at(event), tag)
}

// What the tag earned from `start` until before `end`, as judged by how the stories stood at
// `judged`.
pub fn Model.earned(
  self,
  version: Int,
  tag: Int,
  of_thanks: Bool,
  start: Int,
  end: Int,
  judged: Int,
) -> Int {
  @stories.sum(story => @events(story, of_thanks).count(event => {
    start <= event.at < end
      and @had(version, tag, story, event)
      and is_under(@links(version), story.tags_before(judged), tag)
      and not story.is_removed_before(judged)
  }))
}

// A tag's growth in stories, or in thanks. `new` is a reply's `new_writing` or `new_thanks`.
pub data Growth {
  before: Int = 0,
  new: Int = 0,
  reorganization: Int = 0,
  restored: Int = 0,
  removed: Int = 0,
  after: Int = 0,
}

pub fn Model.growth(self, tag: Int, of_thanks: Bool, start: Int, end: Int) -> Growth {
  (first, last) = (@stories_before(tag, start), @stories_before(tag, end))
  (before, after) = (@count_before(first, of_thanks, start), @count_before(last, of_thanks, end))
  removed = @count_before(first.filter(story => story.is_removed_before(end)), of_thanks, start)
  restored = @count_before(last.filter(story => story.is_removed_before(start)), of_thanks, start)
  new = @earned(@version_before(end), tag, of_thanks, start, end, judged: end)
  reorganization = after - before - new - restored + removed
  Growth { before, new, reorganization, restored, removed, after }
}

// Each trending tag, with its recent and previous counts.
pub fn Model.trending(
  self,
  version: Int,
  of_thanks: Bool,
  start: Int,
  end: Int,
) -> List<(Int, Int, Int)> {
  links = @links(version)
  var found = List<(Int, Int, Int)>()
  for tag in 0..tag_count {
    recent = @earned(version, tag, of_thanks, start, end, judged: never_yet)
    previous = @stories.sum(story => @events(story, of_thanks).count(event => {
      start - (end - start) <= event.at < start
        and (is_under(links, story.tags_at(event) + story.tags_before(never_yet), tag)
          or @had(version, tag, story, event))
    }))

    if @is_main(version, tag) and recent > previous { found.push((tag, recent, previous)) }
  }

  found.sorted_by(((tag, recent, previous)) => (previous - recent, tag))
}
