// The volunteers' decisions, and the arrangements of the tags that they make.
//
// A merge or a nesting is a link between the two tags that it named. Nothing is ever rewritten to
// point at a main tag, so a link that's undone leaves no trace in any other. A promotion isn't a
// link, and only changes which synonym is the main tag (synonyms.stet).
part synonyms
part proofs/arrangements, proofs/cycles, proofs/synonyms, proofs/main_tags
part proofs/preview_paths, proofs/separation_paths

import server/store
import ./spans { Span, SpanSet }
import ./tags { TagId }

// Decisions are numbered from 1. Arrangement n is how the tags stood after decision n.
pub type Version = Int

pub type Action = merge | separate | nest | unnest | promote

// The actions that make or undo a link.
pub table LinkAction | action: Action {
  merge              | :merge
  separate           | :separate
  nest               | :nest
  unnest             | :unnest
}

// A decision that a volunteer asks for. It makes or undoes a link between two tags, or else makes
// one tag the main tag of its synonyms. A request gives its tags by name, and `decide` by id.
pub type Proposal<Tag> = link(change: LinkAction, tag: Tag, target: Tag) | promotion(tag: Tag)

// A proposal's action, tag and target. For the claims, a promotion's target is its own tag.
pub spec fn terms_of(proposal: Proposal<TagId>) -> (Action, TagId, TagId) {
  match proposal {
    :link(change, tag, target) => (change.action, tag, target)
    :promotion(tag) => (:promote, tag, tag)
  }
}

// `tag` is merged into `target` or nested under it, or else that link is undone. A promotion's
// `target` is the main tag that it replaced at the time, and is only for showing.
pub data Decision {
  action: Action,
  tag: TagId,
  target: TagId,
  by: Text,
  at: Moment,
  undone_by: Version? = none,
}

// Whether the decision with this number links its tags in the arrangement `version`.
fn Decision.stands(self, number: Version, version: Version) -> Bool {
  is_undone = @undone_by is some(undoing) and undoing <= version
  (@action is :merge | :nest) and number <= version and not is_undone
}

// The arrangements in which the decision with this number links its tags, as seen from the
// arrangement `seen_from`. A merge that's separated by then was never made.
fn Decision.span(self, number: Version, seen_from: Version) -> Span {
  has_linked = @action is :nest or @stands(number, seen_from)
  Span { start: number, end: if has_linked { @undone_by else seen_from + 1 } else { number } }
}

// A nesting leads up from its tag to its target. A merge leads up, down and across, both ways.
pub type Direction = up | down | across

data DecisionIndexes {
  at: store.Index<Moment>,
  names: store.Index<TagId>,
  tag: store.Index<TagId>,
  up_from: store.Index<TagId>,
  down_from: store.Index<TagId>,
  promoted: store.Index<TagId>,
}

DecisionIndexes is store.Indexes<Version, Decision> {
  fn add_keys(edit self, _number: Version, decision: Decision) {
    @at.add(decision.at)
    @names.add(decision.tag)
    @names.add(decision.target)
    if decision.action is :promote { return @promoted.add(decision.tag) }
    @tag.add(decision.tag)
    @up_from.add(decision.tag)
    @down_from.add(decision.target)
    if decision.action is :merge {
      @up_from.add(decision.target)
      @down_from.add(decision.tag)
    }
  }
}

pub type Arrangements {
  decisions: store.Table<Version, Decision, store.InMemory, DecisionIndexes> = store.Table(),
}

pub Arrangements is store.Tables { may edit }

pub fn Arrangements.new() -> Arrangements { Arrangements {} }

pub fn Arrangements.latest(self) -> Version { @decisions.size() }

// Whether this decision puts `lower` directly under `upper`. Merged tags are each under the other.
pub spec fn is_link(action: Action, tag: TagId, target: TagId, lower: TagId, upper: TagId) -> Bool {
  match action {
    :nest => (tag, target) == (lower, upper)
    :merge => (tag, target) == (lower, upper) or (tag, target) == (upper, lower)
    :separate | :unnest | :promote => false
  }
}

// Whether the decision `link` stands in the arrangement `version`, and puts `lower` under `upper`.
pub spec fn Arrangements.joins(
  self,
  version: Int,
  link: Version,
  lower: TagId,
  upper: TagId,
) -> Bool {
  if not (Int.min_value() <= link <= Int.max_value()) { return false }
  decision = @decisions.row(link) else return false
  if link > version or (decision.undone_by is some(undoing) and undoing <= version) { return false }
  is_link(decision.action, decision.tag, decision.target, lower, upper)
}

// Whether the decision `link` is a merge that has been separated in the arrangement `version`.
pub spec fn Arrangements.is_separated(self, version: Int, link: Version) -> Bool {
  if not (Int.min_value() <= link <= Int.max_value()) { return false }
  decision = @decisions.row(link) else return false
  decision.action is :merge and decision.undone_by is some(undoing) and undoing <= version
}

// Which links a path may follow: those that stand in `version`, apart from the merges that have
// been separated in `seen_from`.
pub spec data Way { version: Int, seen_from: Int, direction: Direction }

// A path's last step crosses the link `link` from the tag `from`.
pub spec type Path = empty | step(earlier: Path, from: TagId, link: Version)

pub spec fn Arrangements.crosses(self, way: Way, link: Version, from: TagId, to: TagId) -> Bool {
  not @is_separated(way.seen_from, link) and match way.direction {
    :up => @joins(way.version, link, from, to)
    :down => @joins(way.version, link, to, from)
    :across => @joins(way.version, link, from, to) and @entry(link)?.action == :merge
  }
}

pub spec fn Arrangements.is_path(self, way: Way, path: Path, start: TagId, end: TagId) -> Bool {
  match path {
    :empty => start == end
    :step(earlier, from, link) =>
      @is_path(way, earlier, start, from) and @crosses(way, link, from, end)
  }
}

pub spec fn Arrangements.reaches(self, way: Way, start: TagId, end: TagId) -> Bool {
  any path: Path { @is_path(way, path, start, end) }
}

// Whether `tag` is `broad`, or one of its synonyms, or anywhere below it.
pub spec fn Arrangements.is_under(self, version: Int, tag: TagId, broad: TagId) -> Bool {
  @reaches(Way { version, seen_from: version, direction: :up }, tag, broad)
}

// No path leads from a broader tag back up to one that's nested under it.
pub spec fn Arrangements.has_no_cycle(self, version: Int) -> Bool {
  every link: Version, lower: TagId, upper: TagId {
    if @joins(version, link, lower, upper) and @decisions.row(link)?.action == :nest {
      not @is_under(version, upper, lower)
    }
  }
}

spec fn Arrangements.is_numbered(self) -> Bool {
  every number: Version {
    if @decisions.row(number) is some(decision) {
      1 <= number <= @latest() and (decision.undone_by else 0) <= @latest()
    }
  }
}

// Whether each merge was of a main tag, into one that wasn't its synonym.
spec fn Arrangements.merges_only_main_tags(self) -> Bool {
  opaque
  every number: Version {
    if @entry(number) is some(entry) and entry.action is :merge {
      @is_main(number - 1, entry.tag)
        and not @are_synonyms(number - 1, number - 1, entry.tag, entry.target)
    }
  }
}

// state.stet proves that every change keeps this true.
pub spec fn Arrangements.is_valid(self) -> Bool {
  @is_numbered() and @merges_only_main_tags() and every version: Version {
    if version <= @latest() { @has_no_cycle(version) }
  }
}

// The arrangement that stood just before `moment`.
pub fn Arrangements.before(self, moment: Moment) -> Version {
  // The store doesn't tell a proof what a count by an index is.
  tested claim result == @decisions.entries().count(row => row.1.at < moment)

  @decisions.all_by(it => it.at).before(moment).count()
}

// The arrangement that stood at `moment`, or with none, the one that stands now.
pub fn Arrangements.as_of(self, moment: Moment?) -> Version {
  if moment is some(given) { @before(given) } else { @latest() }
}

// How many decisions are dated more than a minute after `now`, or none if there aren't any. There
// only are after the clock has gone back, and whatever goes by an earlier date leaves them out.
pub fn Arrangements.decisions_ahead(self, now: Moment) -> Int? {
  // As with `before`, the count can't be proved.
  tested claim (result else 0) == @decisions.entries().count(row => row.1.at - now > 1m)
  claim result != 0

  count = @decisions.all_by(it => it.at).after(now + 1m).count()
  if count == 0 { none } else { count }
}

// The first `limit` decisions after the one numbered `after`. With a `tag`, only those that name
// it.
pub fn Arrangements.history(
  self,
  tag: TagId?,
  after: Version,
  limit: Int,
) -> List<(Version, Decision)> {
  named = tag else return @decisions.all().after(after).limit(limit).to_list()
  @decisions.all_with_key(it => it.names, named).after(after).limit(limit).to_list()
}

// Whether any decision has named the tag, even one that was undone.
pub spec fn Arrangements.is_named(self, tag: TagId) -> Bool {
  any number: Version {
    @decisions.row(number) is some(decision) and (decision.tag == tag or decision.target == tag)
  }
}

pub fn Arrangements.has_decision_on(self, tag: TagId) -> Bool {
  claim result == @is_named(tag)

  not @decisions.all_with_key(it => it.names, tag).limit(1).keys().is_empty()
}

// The tags that a walk has come to, each with the arrangements in which one link has led there.
type Arrivals = Map<TagId, List<SpanSet>>

// Follows each link from `tag`, in those of `versions` in which the link is there.
fn Arrangements.follow_links(
  self,
  seen_from: Version,
  direction: Direction,
  tag: TagId,
  versions: SpanSet,
  edit waiting: Arrivals,
) {
  spec earlier = old waiting
  proved require every version: Version {
    if versions.holds(version) { version <= seen_from }
  }

  claim every to: TagId, version: Version {
    has_arrived(waiting, to, version)
      == (has_arrived(earlier, to, version)
        or (versions.holds(version) and any link: Version {
          @crosses(Way { version, seen_from, direction }, link, tag, to)
        }))
  }

  rows = match direction {
    :up | :across => @decisions.all_with_key(it => it.up_from, tag).to_list()
    :down => @decisions.all_with_key(it => it.down_from, tag).to_list()
  }

  for done, (number, link) in rows {
    invariant every to: TagId, version: Version {
      has_arrived(waiting, to, version)
        == (has_arrived(earlier, to, version)
          or (versions.holds(version) and any i in 0..done {
            @crosses(Way { version, seen_from, direction }, rows[i].0, tag, to)
          }))
    }

    if direction is :across and link.action is not :merge { continue }
    neighbor = if link.tag == tag { link.target } else { link.tag }
    span = link.span(number, seen_from)
    prove every to: TagId, version: Version {
      if version <= seen_from {
        @crosses(Way { version, seen_from, direction }, number, tag, to)
          == (to == neighbor and span.has(version))
      }
    }

    if versions.within(span) is some(linked) { arrive(edit waiting, neighbor, linked) }
  }
}

fn arrive(edit waiting: Arrivals, tag: TagId, take versions: SpanSet) {
  claim every to: TagId, version: Version {
    has_arrived(waiting, to, version)
      == (has_arrived(old waiting, to, version) or (to == tag and (old versions).holds(version)))
  }

  waiting.get_or_insert(tag, []).push(versions)
}

// Returns false if `found` had the tag in all of these arrangements already.
fn record(edit found: Map<TagId, SpanSet>, tag: TagId, arrivals: [SpanSet]) -> Bool {
  claim every other: TagId, version: Version {
    is_found(found, other, version)
      == (is_found(old found, other, version)
        or (other == tag and any versions in arrivals { versions.holds(version) }))
  }

  claim result or every version: Version {
    is_found(found, tag, version) == is_found(old found, tag, version)
  }

  if edit found.get(tag) is some(known) { return known.add_all(arrivals) }
  var versions = arrivals[0]
  _ = versions.add_all(arrivals[1..])
  found[tag] = versions
  true
}

pub spec fn is_found(found: Map<TagId, SpanSet>, tag: TagId, version: Int) -> Bool {
  found.get(tag) is some(versions) and versions.holds(version)
}

// All the tags that `starts` lead to in any arrangement from `oldest` to `newest`, including those
// and their synonyms. Each comes with the arrangements in which they do, as seen from `seen_from`.
pub fn Arrangements.walk_history(
  self,
  oldest: Version,
  newest: Version,
  seen_from: Version,
  direction: Direction,
  starts: [TagId],
) -> Map<TagId, SpanSet> {
  spec walk = Walk { oldest, newest, seen_from, direction, starts }
  require oldest <= newest <= seen_from
  claim every tag: TagId, version: Version {
    is_found(result, tag, version)
      == (oldest <= version <= newest
        and any start in starts { @reaches(Way { version, seen_from, direction }, start, tag) })
  }

  all = SpanSet.of(Span { start: oldest, end: newest + 1 })
  var found = Map<TagId, SpanSet>(), waiting = Arrivals()
  for done, start in starts {
    invariant every tag: TagId, version: Version {
      has_arrived(waiting, tag, version) == (starts[..done].has(tag) and all.holds(version))
    }

    arrive(edit waiting, start, all)
  }

  proof @starts_are_reached(walk)

  // A tag's links are followed again whenever it's found in more arrangements.
  while not waiting.is_empty() {
    invariant every tag: TagId, version: Version {
      if is_found(found, tag, version) or has_arrived(waiting, tag, version) {
        @is_reached(walk, tag, version)
      }
    }

    invariant every tag: TagId, version: Version {
      if @is_due(walk, found, tag, version) {
        is_found(found, tag, version) or has_arrived(waiting, tag, version)
      }
    }

    round = replace(edit waiting, Map())
    for next, arrivals in round {
      invariant every tag: TagId, version: Version {
        if is_found(found, tag, version) or has_arrived(waiting, tag, version) {
          @is_reached(walk, tag, version)
        }
      }

      invariant every tag: TagId, version: Version {
        if @is_due(walk, found, tag, version) {
          is_found(found, tag, version)
            or has_arrived(waiting, tag, version)
            or (_rest.has(tag) and has_arrived(round, tag, version))
        }
      }

      if record(edit found, next, arrivals) {
        proof @links_lead_further(walk, next)
        @follow_links(seen_from, direction, next, found[next], edit waiting)
      }
    }
  }

  prove every tag: TagId, version: Version {
    if @is_reached(walk, tag, version) { is_found(found, tag, version) }
  } by {
    @walk_is_complete(walk, found, version, tag)
  }

  found
}

// All the tags that `starts` lead to in one arrangement, including those and their synonyms.
pub fn Arrangements.walk(
  self,
  version: Version,
  direction: Direction,
  starts: [TagId],
) -> List<TagId> {
  claim every tag: TagId {
    result.has(tag) == any start in starts {
      @reaches(Way { version, seen_from: version, direction }, start, tag)
    }
  }

  claim result.all_distinct(tag => tag)

  @walk_history(version, version, version, direction, starts).keys()
}

// The tags that count under `broad`.
pub fn Arrangements.tags_under(self, version: Version, broad: TagId) -> List<TagId> {
  claim every tag: TagId { result.has(tag) == @is_under(version, tag, broad) }

  proof @down_mirrors_up(version, version)
  @walk(version, :down, [broad])
}

pub spec fn Arrangements.is_directly_under(self, version: Int, tag: TagId, broad: TagId) -> Bool {
  any link: Version { @joins(version, link, tag, broad) }
}

// The tags that one link puts under `broad`.
pub fn Arrangements.directly_under(self, version: Version, broad: TagId) -> List<TagId> {
  claim every tag: TagId { result.has(tag) == @is_directly_under(version, tag, broad) }

  rows = @decisions.all_with_key(it => it.down_from, broad).to_list()
  var found = List<TagId>()
  for done, (number, link) in rows {
    invariant every tag: TagId {
      found.has(tag) == any i in 0..done { @joins(version, rows[i].0, tag, broad) }
    }

    lower = if link.target == broad { link.tag } else { link.target }
    prove every tag: TagId {
      @joins(version, number, tag, broad) == (tag == lower and link.stands(number, version))
    }

    if link.stands(number, version) { found.push(lower) }
  }

  found
}

// Whether `tag` is today `other`, or one of its synonyms, or anywhere below it.
fn Arrangements.counts_under(self, tag: TagId, other: TagId) -> Bool {
  claim result == @is_under(@latest(), tag, other)

  @walk(@latest(), :up, [tag]).has(other)
}

// Whether the decision `link` is this merge or nesting, and stands today.
pub spec fn Arrangements.is_standing(
  self,
  link: Version,
  action: Action,
  tag: TagId,
  target: TagId,
) -> Bool {
  @decisions.row(link) is some(found)
    and found.action == action
    and found.tag == tag
    and found.target == target
    and @joins(@latest(), link, tag, target)
}

pub spec fn Arrangements.has_link(self, action: Action, tag: TagId, target: TagId) -> Bool {
  any link: Version { @is_standing(link, action, tag, target) }
}

// The number of the merge or nesting of `tag` and `target` that stands today.
fn Arrangements.find_link(self, action: Action, tag: TagId, target: TagId) -> Version? {
  claim if result is some(link) { @is_standing(link, action, tag, target) }
  claim every link: Version {
    if @is_standing(link, action, tag, target) { result is some(first) and first <= link }
  }

  for (number, link) in @decisions.all_with_key(it => it.tag, tag).to_list() {
    if link.action == action and link.target == target and link.stands(number, @latest()) {
      return number
    }
  }

  none
}

pub type Refusal =
  | own_ancestor
  | already_synonyms
  | already_merged
  | already_nested
  | already_main
  | not_merged
  | not_nested

// Why a decision can't be made today, or none if it can.
pub spec fn Arrangements.refusal(self, action: Action, tag: TagId, target: TagId) -> Refusal? {
  (is_below, is_above) = (@is_under(@latest(), tag, target), @is_under(@latest(), target, tag))
  match action {
    :merge if is_below and is_above => :already_synonyms
    :merge if is_below or is_above => :own_ancestor
    :merge if not @is_main(@latest(), tag) => :already_merged
    :nest if is_above => :own_ancestor
    :nest if @has_link(:nest, tag, target) => :already_nested
    :separate if not @has_link(:merge, tag, target) => :not_merged
    :unnest if not @has_link(:nest, tag, target) => :not_nested
    :promote if @is_main(@latest(), tag) => :already_main
    else => none
  }
}

// Whether the latest arrangement is `earlier`'s, with this merge or nesting and no other change.
pub spec fn Arrangements.adds_link(
  self,
  earlier: Arrangements,
  action: Action,
  tag: TagId,
  target: TagId,
) -> Bool {
  @latest() == earlier.latest() + 1 and every link: Version, lower: TagId, upper: TagId {
    @joins(@latest(), link, lower, upper)
      == if link == @latest() {
        is_link(action, tag, target, lower, upper)
      } else {
        earlier.joins(earlier.latest(), link, lower, upper)
      }
  }
}

// A decision, apart from who made it, when, and which main tag a promotion replaced.
pub spec data Entry { action: Action, tag: TagId, target: TagId, undone_by: Int? }

spec fn entry_for(action: Action, tag: TagId, target: TagId, undone_by: Int?) -> Entry {
  Entry { action, tag, target: if action is :promote { tag } else { target }, undone_by }
}

pub spec fn Arrangements.entry(self, number: Int) -> Entry? {
  if not (Int.min_value() <= number <= Int.max_value()) { return none }
  Decision { action, tag, target, undone_by, .. } = @decisions.row(number) else return none
  entry_for(action, tag, target, undone_by)
}

// Whether this decision would undo `link`, which is the first such link that stands.
pub spec fn Arrangements.would_undo(
  self,
  action: Action,
  tag: TagId,
  target: TagId,
  link: Version,
) -> Bool {
  linking = if action is :separate { Action.merge } else { Action.nest }
  (action is :separate | :unnest)
    and @is_standing(link, linking, tag, target)
    and every other: Version {
      if @is_standing(other, linking, tag, target) { link <= other }
    }
}

// Whether this is `earlier` with one more decision.
pub spec fn Arrangements.records(
  self,
  earlier: Arrangements,
  action: Action,
  tag: TagId,
  target: TagId,
) -> Bool {
  @latest() == earlier.latest() + 1
    and @entry(@latest()) == entry_for(action, tag, target, none)
    and every link: Version {
      if link != @latest() {
        if earlier.would_undo(action, tag, target, link) and earlier.entry(link) is some(was) {
          @entry(link) == (Entry { ..was, undone_by: @latest() })
        } else {
          @entry(link) == earlier.entry(link)
        }
      }
    }
}

fn Arrangements.merge_refusal(self, tag: TagId, target: TagId) -> Refusal? {
  (is_below, is_above) = (@counts_under(tag, target), @counts_under(target, tag))
  if is_below and is_above { return :already_synonyms }
  if is_below or is_above { return :own_ancestor }
  if @is_main_today(tag) { none } else { :already_merged }
}

fn Arrangements.nest_refusal(self, tag: TagId, target: TagId) -> Refusal? {
  if @counts_under(target, tag) { return :own_ancestor }
  if @find_link(:nest, tag, target) is not none { :already_nested } else { none }
}

// Returns the decision's number.
pub fn Arrangements.decide(edit self, proposal: Proposal<TagId>, by: Str, now: Moment) -> Version {
  spec earlier = old self
  spec today = earlier.latest()
  spec action = terms_of(proposal).0
  spec tag = terms_of(proposal).1
  spec target = terms_of(proposal).2
  claim if fails { identical(self, earlier) }
  claim if succeeds { result == earlier.latest() + 1 and result == @latest() }

  // A decision is accepted unless there's a reason, which doesn't depend on who asks or when.
  claim succeeds == (earlier.refusal(action, tag, target) is none)
  claim if fails reason { earlier.refusal(action, tag, target) == reason }

  // No tag becomes its own ancestor, and that's never the excuse for refusing a harmless link.
  claim if earlier.is_valid() { @is_valid() }
  claim if fails :own_ancestor {
    earlier.is_under(earlier.latest(), target, tag)
      or (action is :merge and earlier.is_under(earlier.latest(), tag, target))
  }

  // It's recorded, and no other decision changes but the one that it undoes.
  claim if succeeds and earlier.is_valid() { @records(earlier, action, tag, target) }

  // The earlier arrangements stay as they were.
  claim if succeeds and earlier.is_valid() {
    every version: Version, link: Version, lower: TagId, upper: TagId {
      if version < result {
        @joins(version, link, lower, upper) == earlier.joins(version, link, lower, upper)
      }
    }
  }

  // So do their main tags.
  claim if succeeds and earlier.is_valid() { @keeps_main_tags_of(earlier) }

  // A merge or a nesting adds its own link, and touches no other.
  claim if succeeds and earlier.is_valid() and action is :merge | :nest {
    @adds_link(earlier, action, tag, target)
  }

  // An undoing removes the link that it names, and touches no other.
  claim if succeeds and earlier.is_valid() and action is :separate | :unnest {
    any undone: Version {
      earlier.joins(result - 1, undone, tag, target)
        and earlier.decisions.row(undone)?.action
          == (if action is :separate { Action.merge } else { Action.nest })
        and every link: Version, lower: TagId, upper: TagId {
          @joins(result, link, lower, upper)
            == (link != undone and earlier.joins(result - 1, link, lower, upper))
        }
    }
  }

  // A promotion is recorded with the main tag that it replaced.
  claim if succeeds and action is :promote {
    @decisions.row(result) is some(saved)
      and earlier.is_main(today, saved.target)
      and earlier.are_synonyms(today, today, tag, saved.target)
  }

  // Its tag leads all of its synonyms, and every other tag is as it was.
  claim every other: TagId {
    if succeeds and earlier.is_valid() and action is :promote {
      @is_main(result, other)
        == if earlier.are_synonyms(today, today, tag, other) {
          other == tag
        } else {
          earlier.is_main(today, other)
        }
    }
  }

  number = @latest() + 1

  // `before` relies on the times being in order, even if the clock is set back.
  at = if @decisions.get(number - 1) is some(previous) { max(now, previous.at) } else { now }
  decision = match proposal {
    :link(change, lower, upper) => {
      @prepare_link(change, lower, upper, number)
      Decision { action: change.action, tag: lower, target: upper, by, at }
    }
    :promotion(promoted) => {
      if @is_main_today(promoted) { fail Refusal.already_main }
      Decision { action: :promote, tag: promoted, target: @main_tag(@latest(), promoted), by, at }
    }
  }

  @decisions.insert(number, decision)
  proof if earlier.is_valid() {
    @still_merges_only_main_tags(earlier, action, tag, target)
    @stays_valid(earlier, action, tag, target)
    if action is :promote { @promotion_moves_one_lead(earlier, tag) }
  }

  number
}

// Fails if the decision `number` is refused. If it's an undoing, this marks the link as undone.
fn Arrangements.prepare_link(
  edit self,
  change: LinkAction,
  tag: TagId,
  target: TagId,
  number: Version,
) {
  match change {
    :merge => if @merge_refusal(tag, target) is some(refusal) { fail refusal }
    :nest => if @nest_refusal(tag, target) is some(refusal) { fail refusal }
    :separate => @undo(@find_link(:merge, tag, target) else fail Refusal.not_merged, number)
    :unnest => @undo(@find_link(:nest, tag, target) else fail Refusal.not_nested, number)
  }
}

fn Arrangements.undo(edit self, link: Version, by: Version) {
  _ = @decisions.update(link, decision => { decision.undone_by = by })
}

// Whether the decisions in `earlier` are unchanged, except that a later one may have undone them.
pub fn Arrangements.keeps_all_of(self, earlier: Arrangements) -> Bool {
  @decisions.all_changes(earlier.decisions, (number, old_decision, new_decision) => {
    was = old_decision else return number > earlier.latest()
    decision = new_decision else return false
    was == Decision { ..decision, undone_by: none }
      and decision.undone_by is some(undoing)
      and undoing > earlier.latest()
  })
}

test "decisions stay in order when the clock is set back" {
  var arrangements = Arrangements.new()
  start = Moment.epoch()
  _ = arrangements.decide(:link(:nest, 1, 2), "vera", start + 2h)
  _ = arrangements.decide(:link(:nest, 2, 3), "vera", start)
  expect [1h, 2h, 3h].map(passed => arrangements.before(start + passed)) == [0, 0, 2]
}

test "a decision is ahead if it's dated more than a minute after the clock" {
  var arrangements = Arrangements.new()
  start = Moment.epoch()
  for tag, at in [start, start + 1h, start + 1h] {
    _ = arrangements.decide(:link(:nest, tag, 9), "vera", at)
  }

  expect [-1m - 1us, -1m, 59m - 1us, 59m].map(
    passed => arrangements.decisions_ahead(start + passed)
  ) == [3, 2, 2, none]
}
