// The window travels a short way, whatever the shape of the batch.

import mo { GrowingPlan, Plan, Range }
import /src/helpers { scattered_ranges }

const item_count = 1 << 20

type Shape = scattered | whole_days | across_the_middle | near_the_start | few_starts | many_widths

// Each shape is made from ranges whose ends are spread evenly.
fn Shape.of(self, range: Range) -> Range {
  Range { start, end } = range
  match self {
    :scattered => range
    :whole_days => Range(start / 4096 * 4096, end / 4096 * 4096)
    :across_the_middle => Range(start / 2, (item_count + end) / 2)
    :near_the_start => Range(start * start / item_count, end * end / item_count)
    :few_starts => Range(start / 200_000 * 200_000, end)
    :many_widths => Range(start, min(start + (1 << (end % 20)), item_count))
  }
}

test "no shape of batch takes n sqrt(q) moves, even in several legs" {
  shape = each(Shape.all)
  root = each(4, 20, 100)
  ranges = scattered_ranges(root * root, item_count).map(range => shape.of(range))
  plan = Plan(item_count, ranges)
  expect plan.additions + plan.removals < item_count * root
  expect GrowingPlan(item_count, ranges).additions < item_count * root
}
