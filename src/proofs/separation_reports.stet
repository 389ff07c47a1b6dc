// Why a history whose merge was separated has the same counts and trending list as one without that
// merge, given that it has the same paths.
part of separation

proof fn counts_match_without_merge(
  library: Library,
  undone: Arrangements,
  plain: Arrangements,
  extra: [Version],
  tag: TagId,
) {
  require undone.looks_like(plain, extra)
  claim totals(library, undone, undone.latest(), tag) == totals(library, plain, plain.latest(), tag)

  counts.same_tags_same_totals(library, undone, plain, tag)
}

spec fn are_twins(undone: Subject, plain: Subject, extra: [Version]) -> Bool {
  undone.arrangements.looks_like(plain.arrangements, extra)
    and has_same_posts(undone.library, plain.library, extra)
    and undone.version == undone.arrangements.latest()
    and plain.version == plain.arrangements.latest()
    and undone.measure == plain.measure
    and undone.earliest == plain.earliest
    and undone.start == plain.start
    and undone.end == plain.end
}

proof fn event_counts_alike(
  undone: Subject,
  plain: Subject,
  extra: [Version],
  tag: TagId,
  number: StoryNumber,
  event: Event,
  twin: Event,
) {
  require are_twins(undone, plain, extra),
    twin.at == event.at,
    twin.judged_at() == event.judged_at(),
    twin.arrangement == renumbered(event.arrangement, extra)
  claim undone.is_recent(tag, number, event) == plain.is_recent(tag, number, twin)
  claim undone.is_previous(tag, number, event) == plain.is_previous(tag, number, twin)

  then = undone.library.tags_before(number, event.judged_at())
  now = undone.library.latest_tags(number)
  prove then == plain.library.tags_before(number, twin.judged_at())
    and now == plain.library.latest_tags(number)
  prove renumbered(undone.version, extra) == plain.version
  prove renumbered(min(event.arrangement, undone.version), extra)
    == min(twin.arrangement, plain.version)
  prove undone.had(tag, number, event) == plain.had(tag, number, twin)
  prove undone.is_under(then, tag) == plain.is_under(then, tag)
  prove undone.is_under(now, tag) == plain.is_under(now, tag)
}

proof fn story_counts_alike(
  undone: Subject,
  plain: Subject,
  extra: [Version],
  tag: TagId,
  number: StoryNumber,
) {
  spec events = undone.library.events_of(undone.measure, number)
  spec twins = plain.library.events_of(plain.measure, number)

  require are_twins(undone, plain, extra)

  claim events.count(event => undone.is_recent(tag, number, event))
    == twins.count(event => plain.is_recent(tag, number, event))
  claim events.count(event => undone.is_previous(tag, number, event))
    == twins.count(event => plain.is_previous(tag, number, event))

  prove are_same_events(events, twins, extra)
  prove every i in 0..events.size {
    undone.is_recent(tag, number, events[i]) == plain.is_recent(tag, number, twins[i])
      and undone.is_previous(tag, number, events[i]) == plain.is_previous(tag, number, twins[i])
  } by {
    event_counts_alike(undone, plain, extra, tag, number, events[i], twins[i])
  }
}

proof fn tag_trends_alike(undone: Subject, plain: Subject, extra: [Version], tag: TagId) {
  require are_twins(undone, plain, extra)
  claim agree_on(undone, plain, tag)

  undone.library.lists_each_story_once()
  prove every number in undone.library.numbers() {
    events = undone.library.events_of(undone.measure, number)
    twins = plain.library.events_of(plain.measure, number)
    events.count(event => undone.is_recent(tag, number, event))
        == twins.count(event => plain.is_recent(tag, number, event))
      and events.count(event => undone.is_previous(tag, number, event))
        == twins.count(event => plain.is_previous(tag, number, event))
  } by {
    story_counts_alike(undone, plain, extra, tag, number)
  }

  prove undone.recent(tag) == plain.recent(tag)
  prove undone.previous(tag) == plain.previous(tag)
}

proof fn Outcomes.trending_matches_without_merge(self, library: Library, plain_library: Library) {
  require @undone.looks_like(@plain, @extra), has_same_posts(library, plain_library, @extra)
  claim @trend_alike(library, plain_library)

  prove every measure: Measure, earliest: Moment, start: Moment, end: Moment, tag: TagId {
    agree_on(
      Subject {
        library,
        arrangements: @undone,
        version: @undone.latest(),
        measure,
        earliest,
        start,
        end,
      },
      Subject {
        library: plain_library,
        arrangements: @plain,
        version: @plain.latest(),
        measure,
        earliest,
        start,
        end,
      },
      tag,
    )
  } by {
    undone = Subject {
      library,
      arrangements: @undone,
      version: @undone.latest(),
      measure,
      earliest,
      start,
      end,
    }

    tag_trends_alike(
      undone,
      Subject { ..undone, library: plain_library, arrangements: @plain, version: @plain.latest() },
      @extra,
      tag,
    )
  }
}
