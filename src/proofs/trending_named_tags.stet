// Why a named tag's momentum counts every event that it should, though only some of the stints are
// visited, and why no rising tag is missing from the candidates.
part of trending

spec fn is_filed(positions: Map<TagId, List<Int>>, tag: TagId, position: Int) -> Bool {
  positions.get(tag) is some(filed) and filed.has(position)
}

// Whether the event counts in that half of the momentum, as the scope shows it.
spec fn Stint.is_in(self, scope: Scope, start: Moment, half: Half, event: Event) -> Bool {
  had = scope.covers(min(event.arrangement, scope.version), @tags_then())
  counts_now = scope.covers(scope.version, @tags_now)
  match half {
    :recent => event.at >= start and had and counts_now and not @is_removed
    :previous =>
      event.at < start and (had or counts_now or scope.covers(scope.version, @tags_then()))
  }
}

spec fn Stint.count_in(self, scope: Scope, start: Moment, half: Half) -> Int {
  @events.count(it => @is_in(scope, start, half, it))
}

spec fn sum_at(counts: [Int], positions: [Int]) -> Int {
  positions.sum(position => counts.get(position) else 0)
}

spec fn Subject.is_shown_by(self, scope: Scope, oldest: Int, tag: TagId) -> Bool {
  scope.version == @version and oldest <= @version and every then: Version, tags: List<TagId> {
    scope.covers(then, tags)
      == (oldest <= then <= @version and credit.counted(@arrangements, then, @version, tags, tag))
  }
}

proof fn Stint.scope_shows_share(
  self,
  subject: Subject,
  scope: Scope,
  oldest: Version,
  tag: TagId,
  half: Half,
) {
  require @mirrors(subject.library), subject.is_shown_by(scope, oldest, tag)
  require every event in @events {
    oldest <= event.arrangement and subject.earliest <= event.at < subject.end
  }

  claim @count_in(scope, subject.start, half) == subject.share(tag, half, @story, @events)
}

proof fn Activity.scope_shows_both_counts(
  self,
  subject: Subject,
  scope: Scope,
  oldest: Version,
  tag: TagId,
) {
  require @is_for(subject), subject.is_shown_by(scope, oldest, tag)
  require every stint in @stints {
    every event in stint.events { oldest <= event.arrangement }
  }

  claim @stints.map(stint => stint.count_in(scope, subject.start, :recent)).sum()
    == subject.recent(tag)
  claim @stints.map(stint => stint.count_in(scope, subject.start, :previous)).sum()
    == subject.previous(tag)

  prove every position in 0..@stints.size {
    every event in @stints[position].events { subject.earliest <= event.at < subject.end }
  } by {
    stint_is_in_its_story(@stints, position)
  }

  prove every stint in @stints {
    stint.count_in(scope, subject.start, :recent)
      == subject.share(tag, :recent, stint.story, stint.events)
  } by {
    stint.scope_shows_share(subject, scope, oldest, tag, :recent)
  }

  prove every stint in @stints {
    stint.count_in(scope, subject.start, :previous)
      == subject.share(tag, :previous, stint.story, stint.events)
  } by {
    stint.scope_shows_share(subject, scope, oldest, tag, :previous)
  }

  @has_every_share(subject, tag, :recent)
  @has_every_share(subject, tag, :previous)
  subject.shares_add_up(tag)
}

proof fn Activity.rising_tag_is_above_a_story(self, subject: Subject, tag: TagId) {
  require @is_for(subject), subject.is_rising(tag)
  claim any stint in @stints { subject.is_under(stint.tags_now, tag) }

  subject.shares_add_up(tag)
  @has_every_share(subject, tag, :recent)
  prove subject.previous(tag) >= 0
}

// Whether each of the stints' tags that was ever in the scope is filed.
spec fn StintsByTag.files_all_in(self, scope: Scope) -> Bool {
  every stint in @stints {
    every tag: TagId, version: Int {
      if stint.has(tag) and is_found(scope.under, tag, version) { @tagged.has(tag) }
    }
  }
}

spec fn StintsByTag.files_named_tags(self, subject: Subject) -> Bool {
  every stint in @stints {
    every tag: TagId {
      if stint.has(tag) and subject.arrangements.is_named(tag) { @tagged.has(tag) }
    }
  }
}

proof fn StintsByTag.named_tags_fill_scope(
  self,
  subject: Subject,
  scope: Scope,
  oldest: Version,
  tag: TagId,
) {
  require @files_named_tags(subject), subject.is_shown_by(scope, oldest, tag)
  require subject.arrangements.is_named(tag)
  claim @files_all_in(scope)

  prove every own: TagId, version: Int {
    if is_found(scope.under, own, version) { subject.arrangements.is_named(own) }
  } by {
    subject.arrangements.unnamed_tag_is_alone(own)
    prove scope.covers(version, [own])
  }
}

proof fn Subject.only_named_tags_lead_to(self, tag: TagId) {
  require @arrangements.is_named(tag)
  claim every own: TagId {
    if @arrangements.is_under(@version, own, tag) { @arrangements.is_named(own) }
  } by {
    @arrangements.unnamed_tag_is_alone(own)
  }
}
