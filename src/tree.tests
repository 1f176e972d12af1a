fn node(level: Level, index: Length) -> Node { Node { level, index } }

expect peaks(0) == []
expect peaks(7) == [node(2, 0), node(1, 2), node(0, 6)]
expect peaks(8) == [node(3, 0)]
expect peaks(max_length).size == 48
expect cover(3, 13) == [node(2, 1), node(2, 2), node(0, 3), node(0, 12)]
expect cover(5, 5) == []

fn expect_in_a_row(nodes: [Node], start: Length, end: Length) {
  var position: Int = start
  for next in nodes {
    expect next.start() == position
    position = next.end()
  }

  expect position == end
}

test "the peaks cover an edition from left to right" (length: Length) {
  expect_in_a_row(peaks(length), 0, length)
  expect peaks(length).size == length.count_ones()
}

test "a cover has each of its blocks once" (a: Length, b: Length) {
  (start, end) = (min(a, b), max(a, b))
  expect_in_a_row(cover(start, end).sorted_by(it => it.start()), start, end)
}
