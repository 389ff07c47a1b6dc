// Why a tag and its synonyms have exactly one main tag, whatever has been merged, promoted and
// separated.
part of arrangements

// A new decision changes no earlier arrangement's synonyms.
proof fn Arrangements.decision_leaves_the_past(
  self,
  earlier: Arrangements,
  action: Action,
  tag: TagId,
  target: TagId,
  version: Int,
  seen_from: Int,
) {
  spec way = across(version, seen_from)

  require earlier.is_numbered(), @records(earlier, action, tag, target)
  require version <= earlier.latest(), seen_from <= earlier.latest()

  claim every a: TagId, b: TagId {
    @are_synonyms(version, seen_from, a, b) == earlier.are_synonyms(version, seen_from, a, b)
  }

  @reach_stays(way, earlier, way)
  earlier.reach_stays(way, self, way)
}

proof fn Arrangements.main_tag_was_main(
  self,
  earlier: Arrangements,
  action: Action,
  tag: TagId,
  target: TagId,
  version: Int,
  other: TagId,
) {
  require earlier.is_numbered(), @records(earlier, action, tag, target), version <= earlier.latest()
  claim @is_main(version, other) == earlier.is_main(version, other)

  prove every number: Version {
    if number <= version {
      @demotes(version, number, other) == earlier.demotes(version, number, other)
        and @promotes(number, other) == earlier.promotes(number, other)
    }
  } by {
    @decision_leaves_the_past(earlier, action, tag, target, number, version)
  }
}

proof fn Arrangements.still_merges_only_main_tags(
  self,
  earlier: Arrangements,
  action: Action,
  tag: TagId,
  target: TagId,
) {
  spec today = earlier.latest()

  require earlier.is_valid(), @records(earlier, action, tag, target)
  require earlier.refusal(action, tag, target) is none

  claim @keeps_main_tags_of(earlier) and @merges_only_main_tags()

  prove every version: Version, a: TagId, b: TagId {
    if version <= today {
      @is_main(version, a) == earlier.is_main(version, a)
        and @are_synonyms(version, version, a, b) == earlier.are_synonyms(version, version, a, b)
    }
  } by {
    @decision_leaves_the_past(earlier, action, tag, target, version, version)
    @main_tag_was_main(earlier, action, tag, target, version, a)
  }

  earlier.reach_stays(across(today, today), earlier, upward(today))
}

// Leaving out a merge never demotes a tag.
proof fn Arrangements.main_tag_still_leads(self, version: Int, seen_from: Int, tag: TagId) {
  require version <= seen_from, @is_main(version, tag)
  claim @leads(version, seen_from, tag)

  prove every number: Version {
    if number <= version and @demotes(seen_from, number, tag) { @demotes(version, number, tag) }
  } by {
    @synonyms_stay(number, seen_from, number, version)
  }
}

// Whether the decision `number` is a merge that hasn't been separated in `seen_from`.
spec fn Arrangements.unites(self, seen_from: Int, number: Int, tag: TagId, target: TagId) -> Bool {
  @entry(number) is some(entry)
    and (entry.action, entry.tag, entry.target) == (:merge, tag, target)
    and not @is_separated(seen_from, number)
}

// A path that the decision `number` has made goes over its link.
proof fn Arrangements.path_is_old_or_merged(
  self,
  number: Version,
  seen_from: Version,
  path: Path,
  start: TagId,
  end: TagId,
) {
  spec way = across(number - 1, seen_from)

  require number <= seen_from, @is_path(across(number, seen_from), path, start, end)

  claim @reaches(way, start, end)
    or (@entry(number) is some(entry)
      and @unites(seen_from, number, entry.tag, entry.target)
      and ((@reaches(way, start, entry.tag) and @reaches(way, entry.target, end))
        or (@reaches(way, start, entry.target) and @reaches(way, entry.tag, end))))

  @reaches_itself(way, end)
  if path is :step(rest, from, link) {
    @path_is_old_or_merged(number, seen_from, rest, start, from)
    if link != number {
      @one_more_step(way, from, from, link, end)
      @reach_is_transitive(way, start, from, end)
    }
  }
}

// How one decision changes who leads.
proof fn Arrangements.lead_changes(self, number: Version, seen_from: Version, tag: TagId) {
  claim @leads(number, seen_from, tag)
    == (@promotes(number, tag)
      or (@leads(number - 1, seen_from, tag) and not @demotes(seen_from, number, tag)))
}

spec fn Arrangements.has_leader(self, version: Int, seen_from: Int, tag: TagId) -> Bool {
  any main: TagId {
    @are_synonyms(version, seen_from, tag, main) and @leads(version, seen_from, main)
  }
}

proof fn Arrangements.one_synonym_leads(self, version: Version, seen_from: Version, tag: TagId) {
  spec way = across(version, seen_from)
  spec earlier = across(version - 1, seen_from)

  require @is_valid(), version <= seen_from
  decreases max(version, 0)

  claim @has_leader(version, seen_from, tag)

  if version <= 0 { return }

  @one_synonym_leads(version - 1, seen_from, tag)
  @synonyms_stay(version - 1, seen_from, version, seen_from)
  if @decisions.row(version) is some(decision) {
    @one_synonym_leads(version - 1, seen_from, decision.target)
  }

  prove every main: TagId {
    if @reaches(earlier, tag, main) and @leads(version - 1, seen_from, main) {
      @has_leader(version, seen_from, tag)
    }
  } by {
    @lead_changes(version, seen_from, main)
    if @demotes(seen_from, version, main) {
      @demoted_tag_has_leader(version, seen_from, main)
      prove every next: TagId {
        if @reaches(way, main, next) { @reaches(way, tag, next) }
      } by {
        @reach_is_transitive(way, tag, main, next)
      }
    }
  }
}

// It's led by the tag that was promoted, or by the leader of the merge's target.
proof fn Arrangements.demoted_tag_has_leader(
  self,
  number: Version,
  seen_from: Version,
  tag: TagId,
) {
  spec way = across(number, seen_from)

  require @is_valid(), number <= seen_from, @demotes(seen_from, number, tag)
  require if @decisions.row(number) is some(decision) {
    @has_leader(number - 1, seen_from, decision.target)
  }

  claim @has_leader(number, seen_from, tag)

  decision = @decisions.row(number) else return
  @synonyms_are_mutual(number, seen_from)
  if decision.action is :promote {
    @lead_changes(number, seen_from, decision.tag)
    prove @reaches(way, tag, decision.tag) and @leads(number, seen_from, decision.tag)
    return
  }

  @merge_was_allowed(number, seen_from, tag, decision.target)
  @merges_make_synonyms(number, seen_from)
  @synonyms_are_mutual(number - 1, seen_from)
  @synonyms_stay(number - 1, seen_from, number, seen_from)
  prove @crosses(way, number, tag, decision.target)
  prove every main: TagId {
    if @are_synonyms(number - 1, seen_from, decision.target, main)
        and @leads(number - 1, seen_from, main) {
      @reaches(way, tag, main) and @leads(number, seen_from, main)
    }
  } by {
    @lead_changes(number, seen_from, main)
    @reach_is_transitive(way, tag, decision.target, main)
  }
}

// A merge would still have been accepted without those that have been separated since.
proof fn Arrangements.merge_was_allowed(
  self,
  number: Version,
  seen_from: Version,
  tag: TagId,
  target: TagId,
) {
  require @is_valid(), number <= seen_from, @unites(seen_from, number, tag, target)
  claim @leads(number - 1, seen_from, tag) and not @are_synonyms(number - 1, seen_from, tag, target)

  @main_tag_still_leads(number - 1, seen_from, tag)
  @synonyms_stay(number - 1, seen_from, number - 1, number - 1)
}

proof fn Arrangements.no_two_synonyms_lead(
  self,
  version: Version,
  seen_from: Version,
  a: TagId,
  b: TagId,
) {
  spec way = across(version, seen_from)

  require @is_valid(), version <= seen_from
  decreases max(version, 0)

  claim if @reaches(way, a, b) and @leads(version, seen_from, a) and @leads(version, seen_from, b) {
    a == b
  }

  if version <= 0 { return }

  @lead_changes(version, seen_from, a)
  @synonyms_are_mutual(version, seen_from)
  @no_two_synonyms_lead(version - 1, seen_from, a, b)

  // Each merge demotes the leader on its own side.
  if @decisions.row(version) is some(merge)
      and @unites(seen_from, version, merge.tag, merge.target) {
    @merge_was_allowed(version, seen_from, merge.tag, merge.target)
    @no_two_synonyms_lead(version - 1, seen_from, a, merge.tag)
    @no_two_synonyms_lead(version - 1, seen_from, merge.tag, b)
  }

  prove every path: Path {
    if @is_path(way, path, a, b)
        and @leads(version, seen_from, a)
        and @leads(version, seen_from, b) {
      a == b
    }
  } by {
    @path_is_old_or_merged(version, seen_from, path, a, b)
  }
}

// A tag and its synonyms have exactly one main tag, which is one of them.
pub proof fn Arrangements.has_one_main_tag(self, version: Version, tag: TagId) {
  spec way = across(version, version)

  require @is_valid()

  claim any main: TagId {
    @are_synonyms(version, version, tag, main) and @is_main(version, main)
  }

  claim every a: TagId, b: TagId {
    if @are_synonyms(version, version, tag, a)
        and @are_synonyms(version, version, tag, b)
        and @is_main(version, a)
        and @is_main(version, b) {
      a == b
    }
  } by {
    @synonyms_are_mutual(version, version)
    @reach_is_transitive(way, a, tag, b)
    @no_two_synonyms_lead(version, version, a, b)
  }

  @one_synonym_leads(version, version, tag)
}

// The same way, where there's no arrangement after `latest`.
pub spec fn Way.up_to(self, latest: Int) -> Way {
  Way { ..self, version: min(@version, latest), seen_from: min(@seen_from, latest) }
}

// A promotion makes and breaks no path.
pub proof fn Arrangements.promotion_leaves_paths(
  self,
  earlier: Arrangements,
  tag: TagId,
  way: Way,
) {
  spec was = way.up_to(earlier.latest())

  require earlier.is_valid(), @records(earlier, :promote, tag, tag)

  claim every from: TagId, to: TagId { @reaches(way, from, to) == earlier.reaches(was, from, to) }

  @reach_stays(way, earlier, was)
  earlier.reach_stays(was, self, way)
}

proof fn Arrangements.promotion_moves_one_lead(self, earlier: Arrangements, tag: TagId) {
  spec today = earlier.latest()

  require earlier.is_valid(), @records(earlier, :promote, tag, tag)

  claim every other: TagId {
    @is_main(@latest(), other)
      == if earlier.are_synonyms(today, today, tag, other) {
        other == tag
      } else {
        earlier.is_main(today, other)
      }
  } by {
    earlier.reaches_itself(across(today, today), tag)
    @promotion_leaves_paths(earlier, tag, across(@latest(), @latest()))
    prove every number: Version {
      if number <= today {
        @demotes(@latest(), number, other) == earlier.demotes(today, number, other)
          and @promotes(number, other) == earlier.promotes(number, other)
      }
    } by {
      @promotion_leaves_paths(earlier, tag, across(number, @latest()))
    }

    prove @leads(today, @latest(), other) == earlier.is_main(today, other)
  }
}
