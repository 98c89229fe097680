import sim
import tasks

test "a sweep goes by start, and through the ends in each direction in turn" {
  spans =
    [(2, 5), (8, 9), (0, 9), (2, 7), (0, 4), (8, 8)].map(((start, end)) => Span { start, end })
  expect sweep_order(spans) == [4, 2, 3, 0, 5, 1]
}

test "an order that doesn't have each range once is never used" {
  wrong: List<List<Size>> = [[0, 1], [0, 1, 1], [1, 2, 3], [0, 1, 2, 3]]
  order = each(wrong)
  sim.allow_panics(1)
  expect tasks.isolated(() => checked_order(order, 3)) fails tasks.StopReport { .. }
}
