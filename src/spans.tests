type Near = Int where 0 <= it <= 12

test "a set meets whatever one of its spans does" (pairs: List<(Near, Near)>) {
  added = pairs.map(((a, b)) => Span { start: min(a, b), end: max(a, b) })
  var set = SpanSet.new()
  for span in added { expect set.add(span) }

  for start in 0..=12 {
    for end in start + 1..=13 {
      expect set.meets(start, end) == added.any(span => span.meets(start, end))
    }
  }
}

test "spans that touch are joined" {
  var set = SpanSet.new()
  for (start, end) in [(4, 6), (9, 9), (0, 2), (2, 4), (6, 6)] {
    expect set.add(Span { start, end })
  }

  expect set.spans == [Span { start: 0, end: 6 }, Span { start: 9, end: 9 }]
}

test "a set at its quota only takes a span that joins another" {
  var set = SpanSet { spans: List.filled_by(max_spans, i => Span { start: 4 * i, end: 4 * i + 1 }) }
  expect not set.add(Span { start: 2, end: 3 })
  expect not set.meets(2, 3)
  expect set.add(Span { start: 1, end: 4 })
  expect set.add(Span { start: 6, end: 7 })
}
