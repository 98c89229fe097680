test "a sweep goes by start, and through the ends in each direction in turn" {
  spans =
    [(2, 5), (8, 9), (0, 9), (2, 7), (0, 4), (8, 8)].map(((start, end)) => Span { start, end })
  expect sweep_order(spans) == [4, 2, 3, 0, 5, 1]
}
