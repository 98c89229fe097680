// Chooses the order in which a batch's ranges are visited.

import parallel
import ./curve
import ./nearest { Point, coordinate_bits, most_points }
import ./range { Span }
import ./tour
import ./window { overlap }

// An order is a list of indexes into a batch of `count` ranges, with each of them once.
pub spec fn visits_all(order: [Size], count: Int) -> Bool {
  is_permutation(order, range_list(0, count))
    and order.size == count
    and (every index in order { index < count })
    and every index in 0..count { order.has(index) }
}

// Sorts the ranges along the Hilbert curve, which takes about n sqrt(q) moves at worst.
pub fn curve_order(spans: [Span]) -> List<Size> {
  claim never panics
  claim visits_all(result, spans.size)

  first = spans.min_by(span => span.start)?.start else 0
  last = spans.max_by(span => span.end)?.end else 0
  bits = u64(last - first).bit_width()

  // The curve has no room for the lowest bits of a huge list's positions.
  digits = min(bits.ceil_div(4), curve.most_digits)
  dropped = max(0, bits - 4 * digits)
  distances = parallel.map(spans, span => {
    curve.distance_along((span.start - first) >> dropped, (span.end - first) >> dropped, digits)
  })

  var order = List.filled_by(spans.size, index => Size(index))
  order.sort_by_int(index => distances[index])
  order
}

// Sorts the ranges by their starts, which suits a moving window or a batch with few starts. Every
// other start is swept backward, so that the window's end needn't rewind between them.
fn sweep_order(spans: [Span]) -> List<Size> {
  claim never panics
  claim visits_all(result, spans.size)

  var order = List.filled_by(spans.size, index => Size(index))
  order.sort_by_int(index => spans[index].end)
  order.sort_by_int(index => spans[index].start)

  var first = 0, is_backward = false
  for end in 1..=order.size {
    invariant is_permutation(order, range_list(0, spans.size))

    if end < order.size and spans[order[end]].start == spans[order[first]].start { continue }
    if is_backward { order[first..end].reverse() }
    (first, is_backward) = (end, not is_backward)
  }

  order
}

// The additions and removals that it takes to visit the ranges in this order.
//
// It's internal so that an importer's release won't prove its `proved require` again.
internal fn moves_along(spans: [Span], order: [Size]) -> i128 {
  proved require every index in order { index < spans.size }
  claim never panics
  claim 0 <= result <= order.size << 57

  var moves: i128 = 0, from = Span.empty_at(0)
  for index in order {
    to = spans[index]
    moves += from.size() + to.size() - 2 * overlap(from, to)
    from = to
  }

  moves
}

// Reorders a leg of the curve, between the same two ends.
fn shorten_leg(spans: [Span], edit leg: [Size], breadths: [Int]) {
  require leg.size <= most_points, every index in leg { index < spans.size }
  claim never panics except ["deep recursion"]
  claim is_permutation(leg, old leg)

  stops = leg.map(index => spans[index])
  left = stops.min_by(stop => stop.start)?.start else return
  low = stops.min_by(stop => stop.end)?.end else return
  var side = 0
  for done, stop in stops {
    invariant side >= 0
      and every seen in stops[..done] { seen.start - left <= side and seen.end - low <= side }

    side = max(side, max(stop.start - left, stop.end - low))
  }

  dropped = max(0, u64(side).bit_width() - coordinate_bits)
  prove every offset in 0..=side { offset >> dropped < 1 << coordinate_bits }

  // A run of ranges that are at the same point stays together.
  var points = List<Point>(), run_starts = List<Size>()
  for place, stop in stops {
    invariant run_starts.size == points.size and (place == 0) == points.is_empty()

    point = Point { x: i32((stop.start - left) >> dropped), y: i32((stop.end - low) >> dropped) }
    if points.last() != point {
      points.push(point)
      run_starts.push(place)
    }
  }

  run_starts.push(leg.size)
  leg.copy_from(with_runs_in(tour.shortened(points, breadths), leg, run_starts))
}

// Cuts a leg into runs, and joins them again in another order. The last cut is at the leg's end.
fn with_runs_in(path: [u16], leg: [Size], cuts: [Size]) -> List<Size> {
  proved require are_cuts(cuts, leg.size) and cuts.size <= most_points + 1
  proved require is_permutation(path.map(run => Int(run)), range_list(0, cuts.size - 1))
  claim never panics
  claim is_permutation(result, leg)

  spec runs = path.map(run => Int(run))
  var joined = List<Size>()
  for done, run in path {
    invariant every index: Size {
      joined.count_of(index)
        == runs[..done].sum(each_run => count_in_run(leg, cuts, each_run, index))
    }

    joined.extend(leg[cuts[run]..cuts[run + 1]])
  }

  prove every index: Size { joined.count_of(index) == leg.count_of(index) } by {
    runs_add_up(leg, cuts, cuts.size - 1, index)
  }

  joined
}

spec fn are_cuts(cuts: [Size], size: Int) -> Bool {
  cuts.first() == 0
    and cuts.last() == size
    and every run, cut in cuts { cut <= size and (run == 0 or cuts[run - 1] <= cut) }
}

spec fn count_in_run(leg: [Size], cuts: [Size], run: Int, index: Size) -> Int {
  if 0 <= run < cuts.size - 1 and cuts[run] <= cuts[run + 1] <= leg.size {
    leg[cuts[run]..cuts[run + 1]].count_of(index)
  } else {
    0
  }
}

proof fn runs_add_up(leg: [Size], cuts: [Size], count: Int, index: Size) {
  require are_cuts(cuts, leg.size), 0 <= count < cuts.size
  decreases count
  claim range_list(0, count).sum(run => count_in_run(leg, cuts, run, index))
    == leg[..cuts[count]].count_of(index)

  if count > 0 { runs_add_up(leg, cuts, count - 1, index) }
}

// How hard to search for a shorter route. The first search saves about 15% of the moves for 0.2 us
// a range, the second 22% for 0.5 us, and the third 25% for 1.5 us.
fn breadths_for(moves_per_range: i128) -> List<Int>? {
  if moves_per_range < 32 { return none }
  if moves_per_range < 256 { return List<Int>() }
  if moves_per_range < 2048 { [5] } else { [3, 2, 1, 1, 1, 1, 1] }
}

// Spends longer than `curve_order` to find a shorter route. That pays where each move is costly, as
// it may be for a caller's own summary, and is for a report's two tallies.
pub fn short_order(spans: [Span]) -> List<Size> {
  claim never panics except ["deep recursion"]
  claim terminates
  claim visits_all(result, spans.size)

  swept = sweep_order(spans)
  if spans.size <= 3 { return swept }

  var curved = curve_order(spans)
  if breadths_for(moves_along(spans, curved) / spans.size) is some(breadths) {
    curved.parallel_chunks(most_points, (_, edit leg) => {
      invariant is_permutation(curved, range_list(0, spans.size))

      shorten_leg(spans, edit leg, breadths)
    })
  }

  if moves_along(spans, swept) <= moves_along(spans, curved) { swept } else { curved }
}
