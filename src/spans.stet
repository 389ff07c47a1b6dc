// Sets of numbers that come in long runs, such as the arrangements in which one tag is under
// another.

// The numbers from `start` until just before `end`.
pub data Span { start: Int, end: Int }

pub fn Span.has(self, number: Int) -> Bool { @start <= number < @end }

pub fn Span.is_empty(self) -> Bool { @start >= @end }

fn Span.overlap(self, other: Span) -> Span {
  Span { start: max(@start, other.start), end: min(@end, other.end) }
}

spec fn is_in(spans: [Span], number: Int) -> Bool {
  any span in spans { span.start <= number < span.end }
}

// No span is empty, and there's a gap between each and the next.
spec fn are_apart(spans: [Span]) -> Bool {
  (every span in spans { span.start < span.end }) and every i in 0..spans.size {
    every j in i + 1..spans.size { spans[i].end < spans[j].start }
  }
}

// Adds `new`, joined with the spans that it touches.
fn join(edit spans: List<Span>, new: Span) {
  proved require are_apart(spans) and new.start < new.end
  claim are_apart(spans)
  claim every number: Int {
    is_in(spans, number) == (is_in(old spans, number) or new.has(number))
  }

  from = spans.partition_point(span => span.end < new.start)
  to = spans.partition_point(span => span.start <= new.end)
  if from == to { return spans.insert(from, new) }
  spans[from] = Span {
    start: min(new.start, spans[from].start),
    end: max(new.end, spans[to - 1].end),
  }

  spans.remove_range(from + 1, to)
}

// The numbers that are both in one of `spans` and in `bounds`. It's never empty.
//
// A set shares `spans` with those that are cut from it. So a tag that has been nested and unnested
// many times doesn't give a copy of that history to every tag below it.
pub type SpanSet { spans: Frozen<List<Span>>, bounds: Span }
  claim are_apart(@spans) and @holds(@bounds.start)

pub spec fn SpanSet.holds(self, number: Int) -> Bool {
  @bounds.start <= number < @bounds.end and is_in(@spans, number)
}

pub fn SpanSet.of(span: Span) -> SpanSet {
  require not span.is_empty()
  claim every number: Int { result.holds(number) == span.has(number) }

  SpanSet { spans: Frozen.of([span]), bounds: span }
}

// The first run of the set's numbers from `start` on, which is empty if there are none.
fn SpanSet.run_from(self, start: Int) -> Span {
  claim result.start >= start
  claim every number: Int {
    if start <= number and (number < result.end or result.is_empty()) {
      @holds(number) == result.has(number)
    }
  }

  rest = Span { start: max(start, @bounds.start), end: @bounds.end }
  next = @spans.get(@spans.partition_point(span => span.end <= rest.start))
  (next else Span { start, end: start }).overlap(rest)
}

pub fn SpanSet.has(self, number: Int) -> Bool {
  claim result == @holds(number)

  @run_from(number).has(number)
}

// The set's numbers that are in `span`, or none if there are none.
pub fn SpanSet.within(self, span: Span) -> SpanSet? {
  claim every number: Int {
    (result is some(part) and part.holds(number)) == (@holds(number) and span.has(number))
  }

  first = @run_from(span.start).overlap(span)
  if first.is_empty() { return none }
  SpanSet { spans: @spans, bounds: Span { start: first.start, end: min(span.end, @bounds.end) } }
}

fn SpanSet.runs(self) -> List<Span> {
  claim are_apart(result)
  claim every number: Int { is_in(result, number) == @holds(number) }

  from = @spans.partition_point(span => span.end <= @bounds.start)
  to = @spans.partition_point(span => span.start < @bounds.end)
  @spans[from..to].map(span => span.overlap(@bounds))
}

// Those of `spans` that aren't wholly in the set.
fn SpanSet.lacking(self, spans: [Span]) -> List<Span> {
  claim every span in result { spans.has(span) }
  claim every number: Int {
    if not @holds(number) { is_in(result, number) == is_in(spans, number) }
  }

  spans.filter(span => @run_from(span.start).overlap(span) != span)
}

// Returns false if the set had all of their numbers already. Otherwise it copies its spans, so add
// many sets in one call.
pub fn SpanSet.add_all(edit self, others: [SpanSet]) -> Bool {
  spec earlier = old self
  claim every number: Int {
    @holds(number) == (earlier.holds(number) or any other in others { other.holds(number) })
  }

  claim result or identical(self, earlier)

  var missing = List<Span>()
  for done, other in others {
    invariant every number: Int {
      (@holds(number) or is_in(missing, number))
        == (@holds(number) or any i in 0..done { others[i].holds(number) })
    }

    // This is usual for a synonym or a second path, and saves a search for each of its runs.
    if other.bounds.overlap(@bounds) == other.bounds and other.spans == @spans { continue }
    missing.append(@lacking(other.runs()))
  }

  if missing.is_empty() { return false }
  var spans = @runs()
  for done, run in missing {
    invariant every number: Int {
      is_in(spans, number) == (@holds(number) or is_in(missing[..done], number))
    }

    join(edit spans, run)
  }

  bounds = Span { start: spans[0].start, end: spans[spans.size - 1].end }
  self = SpanSet { spans: Frozen.of(spans), bounds }
  true
}
