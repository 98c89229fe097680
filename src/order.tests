test "ranges are ordered by block, then by rank, and then as they were asked" {
  spans = [(12, 15), (3, 9), (1, 4), (10, 13), (0, 9)].map(((start, end)) => Span { start, end })
  expect order_by(spans, span => span.start / 10, span => span.end) == [2, 1, 4, 3, 0]
}
