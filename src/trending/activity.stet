// The publications or thanks in a trending list's two periods, with their stories' tags. They're
// read from the store once, and each tag is then counted in memory.
part of trending

// A run of a story's events in the two periods, at all of which it had the same tags. A tag's
// momentum visits only the stints that could count for it, and never a story's whole history.
data Stint {
  story: StoryNumber,
  is_removed: Bool,
  tags_now: List<TagId>,
  earlier_tags: List<TagId>?,  // none if it had its present ones, as is usual
  events: List<Event>,
}

fn Stint.tags_then(self) -> [TagId] {
  if @earlier_tags is some(earlier) { earlier } else { @tags_now }
}

// The events of both periods.
type Activity { stints: List<Stint> = [] }

fn Activity.of(library: Library, measure: Measure, start: Moment, end: Moment) -> Activity {
  claim result.mirrors(library, measure, start, end)

  var found = library.events_between(measure, start, end)
  spec posted = found
  var activity = Activity {}

  // Each story's list is freed once it's copied, so no event is held twice.
  while not found.is_empty() {
    invariant every number: StoryNumber {
      if found.get(number) is some(left) {
        posted.get(number) == left and events_in(activity.stints, number) == []
      } else {
        events_in(activity.stints, number) == (posted.get(number) else [])
      }
    }

    story = copy found.key_at(found.size - 1)
    events = found.swap_remove(story) else panic("a map has its own keys")
    activity.add_story(library, story, events)
  }

  activity
}

fn Activity.add_story(edit self, library: Library, story: StoryNumber, events: [Event]) {
  spec earlier = old @stints
  proved require every stint in @stints { stint.mirrors(library) }
  claim every stint in @stints { stint.mirrors(library) }
  claim every number: StoryNumber {
    events_in(@stints, number)
      == events_in(earlier, number) + if number == story { events } else { [] }
  }

  history = library.tag_history(story)
  is_removed = library.removals.has(story)
  runs = events.chunks_by(event => history.before(event.judged_at())[..])
  for done, run in runs {
    invariant every stint in @stints { stint.mirrors(library) }
    invariant every number: StoryNumber {
      events_in(@stints, number)
        == events_in(earlier, number)
          + if number == story { runs[..done].flat_map(it => it) } else { [] }
    }

    (then, now) = (history.before(run[0].judged_at())[..], history.latest()[..])
    earlier_tags: List<TagId>? = if then == now { none } else { copy then }
    @stints.push(Stint { story, is_removed, tags_now: now, earlier_tags, events: run })
  }
}
