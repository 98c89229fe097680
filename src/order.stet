// Chooses the order in which a batch's ranges are visited.

import ./range { Span }

// An order is a list of indexes into a batch of `count` ranges, with each of them once.
pub spec fn visits_all(order: [Size], count: Int) -> Bool {
  is_permutation(order, range_list(0, count))
    and order.size == count
    and (every index in order { index < count })
    and every index in 0..count { order.has(index) }
}

// Sorts the ranges into blocks, and each block's ranges by their rank.
pub fn order_by(spans: [Span], block: fn(Span) -> Int, rank: fn(Span) -> Int) -> List<Size> {
  claim visits_all(result, spans.size)

  var order = List.filled_by(spans.size, index => Size(index))
  order.sort_by_int(index => rank(spans[index]))
  order.sort_by_int(index => block(spans[index]))
  order
}

// How many starting positions share a block.
pub type Width = Size where it > 0

// Chooses the width that makes the least work.
//
// The textbook's n / sqrt(q) suits ranges that are spread evenly, and is tried first so that its
// bound holds. Short or clustered ranges do far better with narrower blocks. Each try takes a sort,
// and the work changes slowly near the best width, so each is a quarter of the last.
pub fn cheapest_width(spans: [Span], work_at: fn(Width) -> Int) -> Width {
  var width = textbook_width(spans)
  var best = width, least_work = work_at(width)
  while width > 1 {
    width = width.ceil_div(4)
    work = work_at(width)
    if work < least_work { (best, least_work) = (width, work) }
  }

  best
}

// Here n is only the part of the list that the ranges reach.
fn textbook_width(spans: [Span]) -> Width {
  first = spans.min_by(span => span.start) else return 1
  last = spans.max_by(span => span.end) else return 1
  max(1, (last.end - first.start).ceil_div(spans.size.isqrt()))
}
