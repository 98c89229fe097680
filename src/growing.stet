// Mo's algorithm without removals, for summaries that can only grow and be copied.
//
// The ranges that start in a block and reach past it share a core, which begins where the block
// ends. They're visited in order of their ends, so the core only grows. Each range then adds its
// own first few items to a copy of the core.

import ./order { Width, cheapest_width, order_by }
import ./range { BadRange, Range, Span, all_fit, are_same, check_ranges, total_size }
import ./route { Route, are_readings_of }
import ./tracked { Reading, Side, Tracked, answers_of, are_answers_of }
import ./window { grow, holds }

// How a batch will be answered with no removals, and exactly how many items that will add. A plan
// doesn't depend on the items, so it serves any list of the same size, and any summary.
pub type GrowingPlan { route: Route, width: Width, pub readonly additions: Int }
  claim @additions == additions_along(@route.stops, @width)

// Plans a batch of ranges in a list of `item_count` items.
pub fn GrowingPlan.new(item_count: Size, ranges: [Range]) -> GrowingPlan fails BadRange {
  claim succeeds == all_fit(ranges, item_count)
  claim if succeeds {
    result.route.item_count == item_count and are_same(result.route.asked, ranges)
  }

  // It never adds more items than starting each slice from scratch would.
  claim if succeeds {
    result.additions <= ranges.sum(range => range.end - range.start)
  }

  spans = check_ranges(ranges, item_count)
  width = cheapest_width(spans, tried => GrowingPlan.at_width(item_count, spans, tried).additions)
  GrowingPlan.at_width(item_count, spans, width)
}

fn GrowingPlan.at_width(item_count: Size, spans: [Span], width: Width) -> GrowingPlan {
  proved require every span in spans { span.end <= item_count }
  claim result.route.item_count == item_count and result.route.asked == spans
  claim result.additions <= total_size(spans)

  order = order_by(spans, span => core_of(span, width).start, span => span.end)
  route = Route(item_count, spans, order)
  var additions = 0, from = Span.empty_at(0)
  for step, stop in route.stops {
    invariant from == core_after(route.stops[..step], width)
    invariant additions == additions_along(route.stops[..step], width)

    to = core_of(stop, width)
    additions += stop.size() - if can_grow(from, to) { from.size() } else { 0 }
    from = to
  }

  GrowingPlan { route, width, additions }
}

// The part of a span from its first block boundary on. A span that crosses none is its own core.
fn core_of(span: Span, width: Width) -> Span {
  claim span.start <= result.start and result.end == span.end

  boundary = span.start.round_up(width)
  if boundary < span.end { Span { start: boundary, end: span.end } } else { span }
}

fn can_grow(from: Span, to: Span) -> Bool { from.start == to.start and from.end <= to.end }

// Returns an answer for each range, in the order asked. `empty` is the summary of no items, and at
// most two summaries are copied for each range. `add` is told which end is growing, so a summary
// may depend on the order of its items. The list must have the size that was planned for.
pub fn GrowingPlan.answer<Item, Summary: Owned + Copy, Answer: Owned, E>(
  self,
  items: [Item],
  empty: Summary,
  add: fn(edit Summary, Item, Side) fails E,
  read: fn(Summary) -> Answer fails E,
) -> List<Answer> fails E {
  require items.size == @route.item_count
  claim if succeeds { result.size == @route.asked.size }

  // Answers are in the order asked, and each was read from just its own slice.
  claim if succeeds {
    any GrowingPlan.readings<Item, Summary, Answer> returned readings {
      are_readings_of(readings, items, @route.asked) and are_answers_of(result, readings)
    }
  }

  // The plan's count is exact.
  claim if succeeds { Tracked.add.calls.size == @additions }

  answers_of(@readings(items, empty, add, read))
}

fn GrowingPlan.readings<Item, Summary: Owned + Copy, Answer: Owned, E>(
  self,
  items: [Item],
  empty: Summary,
  add: fn(edit Summary, Item, Side) fails E,
  read: fn(Summary) -> Answer fails E,
) -> List<Reading<Item, Answer>> fails E {
  proved require items.size == @route.item_count
  claim if succeeds { are_readings_of(result, items, @route.asked) }
  claim if succeeds { Tracked.add.calls.size == @additions }

  var core = Tracked<Item, Summary>.new(empty), from = Span.empty_at(0)
  var readings = List<Reading<Item, Answer>>()
  for step, stop in @route.stops {
    invariant from == core_after(@route.stops[..step], @width) and holds(core, items, from)
    invariant are_readings_of(readings, items, @route.stops[..step])
    invariant Tracked.add.calls.size == additions_along(@route.stops[..step], @width)

    to = core_of(stop, @width)
    if not can_grow(from, to) {
      core = Tracked.new(empty)
      from = Span.empty_at(to.start)
    }

    grow(edit core, items, from, to, add)
    readings.push(read_grown(core, items, to, stop, add, read))
    from = to
  }

  @route.in_asked_order(readings)
}

// Reads the answer for a span that contains the core, and leaves the core as it was.
fn read_grown<Item, Summary: Owned + Copy, Answer: Owned, E>(
  core: Tracked<Item, Summary>,
  items: [Item],
  from: Span,
  to: Span,
  add: fn(edit Summary, Item, Side) fails E,
  read: fn(Summary) -> Answer fails E,
) -> Reading<Item, Answer> fails E {
  proved require holds(core, items, from)
  claim if succeeds {
    to.end <= items.size and identical(result.held, items[to.start..to.end])
  }

  claim if succeeds { Tracked.add.calls.size == to.size() - from.size() }

  if from == to { return core.read(read) }
  var grown = copy core
  grow(edit grown, items, from, to, add)
  grown.read(read)
}

spec fn core_after(stops: [Span], width: Width) -> Span {
  if stops.last() is some(stop) { core_of(stop, width) } else { Span.empty_at(0) }
}

spec fn additions_along(stops: [Span], width: Width) -> Int {
  claim result <= total_size(stops)

  stop = stops.last() else return 0
  earlier = stops[..stops.size - 1]
  from = core_after(earlier, width)
  kept = if can_grow(from, core_of(stop, width)) { from.size() } else { 0 }
  additions_along(earlier, width) + stop.size() - kept
}
