// The volunteers' decisions, and the arrangements of the tags that they make.
//
// A merge or a nesting is a link between the two tags that it named. Nothing is ever rewritten to
// point at a main tag, so no decision leaves a trace in any other.
import server/store
import ./tags { TagId }

// Decisions are numbered from 1. Arrangement n is how the tags stood after decision n.
pub type Version = Int

pub type Action = merge | nest

// `tag` is merged into `target`, or nested under it.
pub data Decision { action: Action, tag: TagId, target: TagId, by: Text, at: Moment }

// A nesting leads up from its tag to its target. A merge leads up and down both ways.
pub type Direction = up | down

data DecisionIndexes {
  tag: store.Index<TagId>,
  up_from: store.Index<TagId>,
  down_from: store.Index<TagId>,
}

DecisionIndexes is store.Indexes<Version, Decision> {
  fn add_keys(edit self, _number: Version, decision: Decision) {
    @tag.add(decision.tag)
    @up_from.add(decision.tag)
    @down_from.add(decision.target)
    if decision.action is :merge {
      @up_from.add(decision.target)
      @down_from.add(decision.tag)
    }
  }
}

pub type Arrangements {
  decisions: store.Table<Version, Decision, store.InMemory, DecisionIndexes> = store.Table(),
}

pub Arrangements is store.Tables { may edit }

pub fn Arrangements.new() -> Arrangements { Arrangements {} }

pub fn Arrangements.latest(self) -> Version { @decisions.size() }

// The tags that one link leads to from `tag`.
fn Arrangements.neighbors(self, direction: Direction, tag: TagId) -> List<TagId> {
  rows = match direction {
    :up => @decisions.all_with_key(it => it.up_from, tag).values()
    :down => @decisions.all_with_key(it => it.down_from, tag).values()
  }

  rows.map(link => if link.tag == tag { link.target } else { link.tag })
}

// All the tags that `start` leads to, including itself and its synonyms.
pub fn Arrangements.walk(self, direction: Direction, start: TagId) -> Set<TagId> {
  var reached = Set.of([start]), next = 0
  while next < reached.size {
    for neighbor in @neighbors(direction, reached.key_at(next)) { reached.add(neighbor) }
    next += 1
  }

  reached
}

// Whether `tag` is `other`, or one of its synonyms, or anywhere below it.
fn Arrangements.counts_under(self, tag: TagId, other: TagId) -> Bool { @walk(:up, tag).has(other) }

// The merges and nestings that placed `tag` itself.
fn Arrangements.links_of(self, tag: TagId) -> List<Decision> {
  @decisions.all_with_key(it => it.tag, tag).values()
}

fn Arrangements.merged_into(self, tag: TagId) -> TagId? {
  @links_of(tag).first_where(link => link.action is :merge)?.target
}

// The one among a tag's synonyms that isn't merged into another.
pub fn Arrangements.main_tag(self, tag: TagId) -> TagId {
  var main = tag
  while @merged_into(main) is some(target) { main = target }
  main
}

pub type Refusal = own_ancestor | already_synonyms | already_merged | already_nested

fn Arrangements.refusal(self, action: Action, tag: TagId, target: TagId) -> Refusal? {
  match action {
    :merge => {
      (is_below, is_above) = (@counts_under(tag, target), @counts_under(target, tag))
      if is_below and is_above { return :already_synonyms }
      if is_below or is_above { return :own_ancestor }
      if @merged_into(tag) is not none { return :already_merged }
    }
    :nest => {
      if @counts_under(target, tag) { return :own_ancestor }
      if @links_of(tag).any(link => link.action is :nest and link.target == target) {
        return :already_nested
      }
    }
  }

  none
}

// Returns the decision's number.
pub fn Arrangements.decide(
  edit self,
  action: Action,
  tag: TagId,
  target: TagId,
  by: Str,
  now: Moment,
) -> Version {
  if @refusal(action, tag, target) is some(refusal) { fail refusal }
  number = @latest() + 1
  @decisions.insert(number, Decision { action, tag, target, by, at: now })
  number
}

pub fn Arrangements.keeps_all_of(self, earlier: Arrangements) -> Bool {
  @decisions.all_old_rows(earlier.decisions, _ => false)
}
