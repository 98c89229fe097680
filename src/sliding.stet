// Mo's algorithm, for summaries that items can be added to and removed from.

import ./order { short_order, visits_all }
import ./range { BadRange, Range, Span, all_fit, are_same, check_ranges, total_size }
import ./route { Route, are_readings_of_spans, too_many_moves }
import ./tracked { Reading, Side, Tracked, answers_of, are_answers_of }
import ./window { holds, overlap, slide, stays_within }

// How a window will slide through a batch, and exactly how many items it will add and remove. A
// plan doesn't depend on the items, so it serves any list of the same size, and any summary.
pub type Plan { route: Route, pub readonly additions: Int, pub readonly removals: Int }
  claim @additions == additions_along(@route.stops)
  claim @removals == removals_along(@route.stops)

// The size of the lists that it can be run on.
pub fn Plan.item_count(self) -> Size { @route.item_count }

// Users hold a plan, so these two are internal to stay out of the package's interface.
internal fn Plan.range_count(self) -> Size { @route.stops.size }

internal spec fn Plan.spans(self) -> [Span] { @route.asked }

// Plans a batch of ranges in a list of `item_count` items.
pub fn Plan.new(item_count: Size, ranges: [Range]) -> Plan fails BadRange {
  claim never panics except [too_many_moves, "deep recursion"]
  claim terminates
  claim succeeds == all_fit(ranges, item_count)
  claim if fails bad { bad.is_first_in(ranges, item_count) }
  claim if succeeds {
    result.route.item_count == item_count and result.route.stops.size == ranges.size
  }

  claim if succeeds { are_same(result.route.asked, ranges) }

  // It never adds more items than starting each slice from scratch would.
  claim if succeeds {
    result.additions <= ranges.sum(range => range.end - range.start)
  }

  spans = check_ranges(ranges, item_count)
  Plan.of_spans(item_count, spans, short_order(spans))
}

// It's internal so that an importer's release won't prove its `proved require` again.
internal fn Plan.of_spans(item_count: Size, spans: [Span], take order: List<Size>) -> Plan {
  proved require visits_all(order, spans.size)
  proved require every span in spans { span.end <= item_count }
  claim never panics except [too_many_moves]
  claim result.route.item_count == item_count and result.route.stops.size == spans.size
  claim result.route.asked == spans
  claim result.additions <= total_size(spans)

  route = Route(item_count, spans, order)
  var additions = 0, removals = 0, from = Span.empty_at(0)
  for step, to in route.stops {
    invariant from == window_after(route.stops[..step])
    invariant additions == additions_along(route.stops[..step])
    invariant removals == additions - from.size() and removals >= 0

    additions = additions.checked_add(to.size() - overlap(from, to)) else too_many_moves()
    removals += from.size() - overlap(from, to)
    from = to
  }

  Plan { route, additions, removals }
}

// Returns an answer for each range, in the order asked. `empty` is the summary of no items. `add`
// and `remove` are told which end of the window is changing, so a summary may depend on the order
// of its items. The list must have the size that was planned for.
pub fn Plan.answer<Item, Summary: Owned, Answer: Owned, E>(
  self,
  items: [Item],
  take empty: Summary,
  add: fn(edit Summary, Item, Side) fails E,
  remove: fn(edit Summary, Item, Side) fails E,
  read: fn(Summary) -> Answer fails E,
) -> List<Answer> fails E {
  require items.size == @route.item_count

  // A guard's proof only follows short claims, so the size has one of its own.
  claim if succeeds { result.size == @route.stops.size }

  // Answers are in the order asked, and each was read from just its own slice.
  claim if succeeds {
    any Plan.readings<Item, Summary, Answer> returned readings {
      are_readings_of_spans(readings, items, @route.asked) and are_answers_of(result, readings)
    }
  }

  // The plan's counts are exact.
  claim if succeeds { Tracked.add.calls.size == @additions }
  claim if succeeds { Tracked.remove.calls.size == @removals }

  // Each range is read once, and the summary only ever holds items of one range.
  claim if succeeds { Tracked.read.calls.size == @route.asked.size }
  claim before Tracked<Item, Summary>.add(grown, item) {
    any span in @route.asked { stays_within(grown, item, items, span.start, span.end) }
  }

  answers_of(@readings(items, empty, add, remove, read))
}

fn Plan.readings<Item, Summary: Owned, Answer: Owned, E>(
  self,
  items: [Item],
  take empty: Summary,
  add: fn(edit Summary, Item, Side) fails E,
  remove: fn(edit Summary, Item, Side) fails E,
  read: fn(Summary) -> Answer fails E,
) -> List<Reading<Item, Answer>> fails E {
  proved require items.size == @route.item_count
  claim if succeeds { result.size == @route.stops.size }
  claim if succeeds { are_readings_of_spans(result, items, @route.asked) }
  claim if succeeds { Tracked.add.calls.size == @additions }
  claim if succeeds { Tracked.remove.calls.size == @removals }
  claim if succeeds { Tracked.read.calls.size == @route.asked.size }
  claim before Tracked<Item, Summary>.add(grown, item) {
    any span in @route.asked { stays_within(grown, item, items, span.start, span.end) }
  }

  var window = Tracked<Item, Summary>.new(empty), from = Span.empty_at(0)
  var readings = List<Reading<Item, Answer>>()
  for step, to in @route.stops {
    invariant from == window_after(@route.stops[..step]) and holds(window, items, from)
    invariant are_readings_of_spans(readings, items, @route.stops[..step])
    invariant Tracked.add.calls.size == additions_along(@route.stops[..step])
    invariant Tracked.remove.calls.size == removals_along(@route.stops[..step])
    invariant Tracked.read.calls.size == step

    slide(edit window, items, from, to, add, remove)
    readings.push(window.read(read))
    from = to
  }

  @route.in_asked_order(readings)
}

spec fn window_after(stops: [Span]) -> Span { stops.last() else Span.empty_at(0) }

spec fn additions_along(stops: [Span]) -> Int {
  claim result <= total_size(stops)

  to = stops.last() else return 0
  earlier = stops[..stops.size - 1]
  additions_along(earlier) + to.size() - overlap(window_after(earlier), to)
}

// All that's added is removed again, apart from the last window.
spec fn removals_along(stops: [Span]) -> Int { additions_along(stops) - window_after(stops).size() }
