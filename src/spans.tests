type Small = Int where 0 <= it < 24
type Slot = Int where 0 <= it < 3

// Each step changes one of three sets, which may share their spans.
type Step =
  | add_span(Slot, Small, Small)
  | cut(Slot, Slot, Small, Small)
  | add_sets(Slot, List<Slot>)

fn SpanSet.numbers(self) -> Set<Int> {
  Set.of(List.filled_by(40, i => i - 1).filter(number => @has(number)))
}

fn check_adding(edit set: SpanSet, others: [SpanSet]) {
  before = set.numbers()
  added = Set.of(others.flat_map(other => other.numbers().keys()))
  expect set.add_all(others) == not before.has_all(added)
  expect set.numbers() == before.union(added)
}

test "span sets are cut and joined as plain sets are" (steps: List<Step>) {
  var sets = List.filled_by(3, i => SpanSet.of(Span { start: 8 * i, end: 8 * i + 2 }))
  for step in steps {
    match step {
      :add_span(to, start, size) =>
        check_adding(edit sets[to], [SpanSet.of(Span { start, end: start + 1 + size % 4 })])
      :add_sets(to, slots) => {
        others = slots.map(from => sets[from])
        check_adding(edit sets[to], others)
      }
      :cut(to, from, start, end) => {
        expected = Set.of(sets[from].numbers().keys().filter(number => start <= number < end))
        part = sets[from].within(Span { start, end })
        expect part?.numbers() == if expected.is_empty() { none } else { some(expected) }
        if part is some(kept) { sets[to] = kept }
      }
    }
  }
}
