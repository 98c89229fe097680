test "ranges are ordered by block, then by rank, and then as they were asked" {
  spans = [(12, 15), (3, 9), (1, 4), (10, 13), (0, 9)].map(((start, end)) => Span { start, end })
  expect order_by(spans, span => span.start / 10, span => span.end) == [2, 1, 4, 3, 0]
}

test "the textbook's width is kept unless a narrower one makes less work" {
  spans = List.filled(100, Span { start: 5000, end: 5640 })
  expect cheapest_width(spans, _ => 7) == 64
  expect cheapest_width(spans, width => (width - 5).abs()) == 4
  expect cheapest_width(spans, width => if width == 1 { 0 } else { 7 }) == 1
}

test "a batch that reaches no items still has a width" {
  expect cheapest_width([], _ => 0) == 1
  expect cheapest_width([Span.empty_at(3)], _ => 0) == 1
}
