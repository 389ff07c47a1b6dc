// How a tag is counted if a decision has named it. Others may be under it, now or earlier, so it
// needs a walk through the arrangements, and an index to find those tags' stints.
part of trending

// The named main tags that are rising. `named` has the stints' tags that a decision has named.
fn Activity.rising_named(
  self,
  arrangements: Arrangements,
  version: Version,
  named: [TagId],
  start: Moment,
  subject: ProofOnly<Subject>,
) -> List<(TagId, Momentum)> {
  proved require @is_for(subject), identical(subject.arrangements, arrangements)
  proved require subject.version == version, subject.start == start
  proved require @has_named_tags(named, arrangements)
  claim subject.lists_rising(result, are_named: true)

  by_tag = StintsByTag.of(@stints, named)
  oldest = @oldest_arrangement(version)
  candidates = arrangements.main_tags_among(version, arrangements.walk(version, :up, named))
  prove every tag: TagId {
    if candidates.has(tag) { arrangements.is_named(tag) }
  } by {
    arrangements.unnamed_tag_is_alone(tag)  // No walk from a named tag comes to a lone one.
  }

  var found = List<(TagId, Momentum)>()
  for done, tag in candidates {
    invariant found.all_distinct(listed => listed.0)
    invariant every other: TagId {
      (candidates[..done].has(other) and subject.is_rising(other))
        == any listed in found { listed.0 == other }
    }

    scope = credit.scope_of(arrangements, oldest, version, tag)
    proof by_tag.named_tags_fill_scope(subject, scope, oldest, tag)
    momentum = by_tag.momentum(scope, start)
    proof @scope_shows_both_counts(subject, scope, oldest, tag)
    if momentum.rise() > 0 { found.push((tag, momentum)) }
  }

  prove every tag: TagId {
    if subject.is_rising(tag) and arrangements.is_named(tag) { candidates.has(tag) }
  } by {
    @rising_tag_is_above_a_story(subject, tag)
    subject.only_named_tags_lead_to(tag)
  }

  found
}

// The oldest arrangement that a report on `version` has to look at.
fn Activity.oldest_arrangement(self, version: Version) -> Version {
  claim result <= version
  claim every stint in @stints {
    every event in stint.events { result <= event.arrangement }
  }

  var oldest = version
  for stint in @stints {
    for event in stint.events { oldest = min(oldest, event.arrangement) }
  }

  oldest
}

// For some tags, `tagged` has the positions of the stints that had each, or whose stories have it
// now.
type StintsByTag { stints: [Stint], tagged: Map<TagId, List<Int>> }
  claim every position in 0..@stints.size {
    every tag: TagId {
      if @tagged.has(tag) and @stints[position].has(tag) { is_filed(@tagged, tag, position) }
    }
  }

fn StintsByTag.of(stints: [Stint], tags: [TagId]) -> StintsByTag {
  from stints
  claim identical(result.stints, stints)
  claim every tag: TagId { result.tagged.has(tag) == tags.has(tag) }

  var tagged = Map<TagId, List<Int>>()
  for tag in tags { tagged[tag] = [] }
  for position, stint in stints {
    file_under(edit tagged, stint.tags_now, position)
    if stint.earlier_tags is some(earlier) { file_under(edit tagged, earlier, position) }
  }

  StintsByTag { stints, tagged }
}

fn file_under(edit positions: Map<TagId, List<Int>>, tags: [TagId], position: Int) {
  claim every tag: TagId { positions.has(tag) == (old positions).has(tag) }
  claim every tag in tags {
    if positions.has(tag) { is_filed(positions, tag, position) }
  }

  claim every tag: TagId, other: Int {
    if is_filed(old positions, tag, other) { is_filed(positions, tag, other) }
  }

  for tag in tags {
    if edit positions.get(tag) is some(filed) { filed.push(position) }
  }
}

// The positions of the stints with a tag, then or now, that was ever in the scope.
fn StintsByTag.positions_in(self, scope: Scope) -> Set<Int> {
  claim every tag: TagId, position: Int {
    if scope.under.has(tag) and is_filed(@tagged, tag, position) { result.has(position) }
  }

  var positions = Set<Int>()
  for tag, _ in scope.under { positions.extend(@tagged.get(tag) else continue) }

  positions
}

fn StintsByTag.momentum(self, scope: Scope, start: Moment) -> Momentum {
  spec recent = @stints.map(stint => stint.count_in(scope, start, :recent))
  spec previous = @stints.map(stint => stint.count_in(scope, start, :previous))
  proved require @files_all_in(scope)
  claim result.recent == recent.sum() and result.previous == previous.sum()

  positions = @positions_in(scope).keys()
  var total = Momentum {}
  for done, position in positions {
    invariant total.recent == sum_at(recent, positions[..done])
    invariant total.previous == sum_at(previous, positions[..done])

    total.add(@stints[position].momentum(scope, start))
  }

  spec all = range_list(0, @stints.size)
  prove every position in 0..@stints.size { all[position] == position and all.has(position) }
  prove every position in 0..@stints.size {
    positions.has(position) or (recent[position] == 0 and previous[position] == 0)
  }

  proof sums.zeros_add_nothing(positions, all, position => recent.get(position) else 0)
  proof sums.zeros_add_nothing(positions, all, position => previous.get(position) else 0)
  total
}

// `start` is where the recent period takes over from the previous one.
fn Stint.momentum(self, scope: Scope, start: Moment) -> Momentum {
  claim result.recent == @count_in(scope, start, :recent)
  claim result.previous == @count_in(scope, start, :previous)

  then = scope.standing(@tags_then())
  counts_now = if @earlier_tags is none {
    then.counts()
  } else {
    scope.standing(@tags_now).counts()
  }

  var momentum = Momentum {}
  for event in @events {
    if event.at >= start {
      if counts_now and not @is_removed and then.had(event) { momentum.recent += 1 }
    } else if counts_now or then.counts() or then.had(event) {
      momentum.previous += 1
    }
  }

  momentum
}
