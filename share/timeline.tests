pub fn spans_of(pairs: [(Int, Int)]) -> List<Span> {
  pairs.map(((start, end)) => Span { start, end })
}

test "spans that overlap, touch or repeat are joined, in any order" {
  timeline = merged(spans_of([(50, 60), (0, 10), (5, 20), (20, 30), (6, 7), (50, 60), (31, 32)]))
  expect timeline.spans == spans_of([(0, 30), (31, 32), (50, 60)])
  expect timeline.length() == 41
  expect merged([]).length() == 0
}

test "a cut can split a span, trim it or take all of it" {
  timeline = merged(spans_of([(0, 30), (40, 50), (60, 70)]))
  expect timeline.without(spans_of([(10, 20), (35, 65)])).spans
    == spans_of([(0, 10), (20, 30), (65, 70)])
}

test "a span that's no longer than its opening is dropped" {
  expect merged(spans_of([(0, 10), (20, 31)])).without_openings(10).spans == spans_of([(30, 31)])
}
