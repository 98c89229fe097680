// Mo's algorithm without removals, for summaries that can only grow and be copied.
//
// The window grows outward from a part that many ranges share. Where their ways part, a copy of the
// summary is saved, and the window goes back to that copy when it can grow no further.

import ./range { BadRange, Range, Span, all_fit, are_same, check_ranges, total_size }
import ./route { Route, are_readings_of_spans, too_many_moves }
import ./tracked { Reading, Side, Tracked, answers_of, are_answers_of }
import ./tree { Visit, Walk, is_walk, saved_after, without_last }
import ./window { grow, holds, stays_within }

// How a batch will be answered with no removals, and exactly how many items that will add. A plan
// doesn't depend on the items, so it serves any list of the same size, and any summary.
pub type GrowingPlan {
  route: Route,
  visits: List<Visit>,
  forks: List<Span>,
  pub readonly additions: Int,
}
  claim is_walk(@route.stops, @visits, @forks)
  claim @additions == additions_along(@route.stops, @visits)

// The size of the lists that it can be run on.
pub fn GrowingPlan.item_count(self) -> Size { @route.item_count }

// Users hold a plan, so these two are internal to stay out of the package's interface.
internal fn GrowingPlan.range_count(self) -> Size { @route.stops.size }

internal spec fn GrowingPlan.spans(self) -> [Span] { @route.asked }

// Plans a batch of ranges in a list of `item_count` items.
pub fn GrowingPlan.new(item_count: Size, ranges: [Range]) -> GrowingPlan fails BadRange {
  claim never panics except [too_many_moves]
  claim terminates
  claim succeeds == all_fit(ranges, item_count)
  claim if fails bad { bad.is_first_in(ranges, item_count) }
  claim if succeeds {
    result.route.item_count == item_count and result.route.stops.size == ranges.size
  }

  claim if succeeds { are_same(result.route.asked, ranges) }

  // It never adds more items than starting each slice from scratch would.
  claim if succeeds {
    result.additions <= ranges.sum(range => range.end - range.start)
  }

  GrowingPlan.of_spans(item_count, check_ranges(ranges, item_count))
}

// It's internal so that an importer's release won't prove its `proved require` again.
internal fn GrowingPlan.of_spans(item_count: Size, spans: [Span]) -> GrowingPlan {
  proved require every span in spans { span.end <= item_count }
  claim never panics except [too_many_moves]
  claim terminates
  claim result.route.item_count == item_count and result.route.stops.size == spans.size
  claim result.route.asked == spans
  claim result.additions <= total_size(spans)

  Walk { order, visits, forks } = Walk(spans)
  route = Route(item_count, spans, order)
  var additions = 0, saved = List<Span>()
  for step, stop in route.stops {
    invariant saved == saved_after(visits, step)
    invariant additions == additions_along(route.stops[..step], visits)

    visit = visits[step]
    added = stop.size() - (saved.pop() else Span.empty_at(0)).size()
    additions = additions.checked_add(added) else too_many_moves()
    saved.extend(forks[visit.first_fork..visit.end_fork])
    if visit.is_kept { saved.push(stop) }
  }

  GrowingPlan { route, visits, forks, additions }
}

// A summary, and the slice that it holds.
type Branch<Item, Summary: Owned> { window: Tracked<Item, Summary>, span: Span }

fn Branch.grow_to<Item, Summary: Owned, E>(
  edit self,
  items: [Item],
  to: Span,
  add: fn(edit Summary, Item, Side) fails E,
) fails E {
  require to.end <= items.size
  proved require holds(@window, items, @span) and (@span.size() == 0 or to.contains(@span))
  claim if succeeds { @span == to and holds(@window, items, to) }
  claim if succeeds { Tracked.add.calls.size == to.size() - (old @span).size() }

  from = if @span.size() == 0 { Span.empty_at(to.start) } else { @span }
  grow(edit @window, items, from, to, add)
  @span = to
}

// A function of its own, so that a claim can say how many summaries are waiting.
fn Branch.save<Item, Summary: Owned>(take self, edit waiting: List<Branch<Item, Summary>>) {
  waiting.push(self)
}

// The copies so far, of the empty summary or of any other.
pub spec fn copies_made() -> Int { Tracked.new.calls.size + Tracked.copied.calls.size }

// Returns an answer for each range, in the order asked. `empty` is the summary of no items, and it
// makes no more copies than there are ranges. `add` is told which end is growing, so a summary
// may depend on the order of its items. The list must have the size that was planned for.
pub fn GrowingPlan.answer<Item, Summary: Owned + Copy, Answer: Owned, E>(
  self,
  items: [Item],
  empty: Summary,
  add: fn(edit Summary, Item, Side) fails E,
  read: fn(Summary) -> Answer fails E,
) -> List<Answer> fails E {
  require items.size == @route.item_count

  // A guard's proof only follows short claims, so the size has one of its own.
  claim if succeeds { result.size == @route.stops.size }

  // Answers are in the order asked, and each was read from just its own slice.
  claim if succeeds {
    any GrowingPlan.readings<Item, Summary, Answer> returned readings {
      are_readings_of_spans(readings, items, @route.asked) and are_answers_of(result, readings)
    }
  }

  // The plan's count is exact.
  claim if succeeds { Tracked.add.calls.size == @additions }

  // Each range is read once, and the summary only ever holds items of one range.
  claim if succeeds { Tracked.read.calls.size == @route.asked.size }
  claim before Tracked<Item, Summary>.add(grown, item) {
    any span in @route.asked { stays_within(grown, item, items, span.start, span.end) }
  }

  // It makes at most q copies, and keeps at most log2(q) of them waiting.
  claim if succeeds { copies_made() <= @route.asked.size }
  claim before Branch<Item, Summary>.save(_, waiting) {
    1 << (waiting.size + 1) <= @route.asked.size
  }

  answers_of(@readings(items, empty, add, read))
}

fn GrowingPlan.readings<Item, Summary: Owned + Copy, Answer: Owned, E>(
  self,
  items: [Item],
  empty: Summary,
  add: fn(edit Summary, Item, Side) fails E,
  read: fn(Summary) -> Answer fails E,
) -> List<Reading<Item, Answer>> fails E {
  proved require items.size == @route.item_count
  claim if succeeds { result.size == @route.stops.size }
  claim if succeeds { are_readings_of_spans(result, items, @route.asked) }
  claim if succeeds { Tracked.add.calls.size == @additions }
  claim if succeeds { Tracked.read.calls.size == @route.asked.size }
  claim before Tracked<Item, Summary>.add(grown, item) {
    any span in @route.asked { stays_within(grown, item, items, span.start, span.end) }
  }

  claim if succeeds { copies_made() <= @route.asked.size }
  claim before Branch<Item, Summary>.save(_, waiting) {
    1 << (waiting.size + 1) <= @route.asked.size
  }

  var saved = List<Branch<Item, Summary>>(), readings = List<Reading<Item, Answer>>()
  for step, stop in @route.stops {
    invariant are_holding(saved, items, saved_after(@visits, step))
    invariant are_readings_of_spans(readings, items, @route.stops[..step])
    invariant Tracked.add.calls.size == additions_along(@route.stops[..step], @visits)
    invariant Tracked.read.calls.size == step
    invariant copies_made() <= step + saved.size

    spec waiting = saved_after(@visits, step)
    spec added = additions_along(@route.stops[..step], @visits)
    visit = @visits[step]
    forks = @forks[visit.first_fork..visit.end_fork]
    var branch = saved.pop()
      else Branch { window: Tracked<Item, Summary>.new(empty), span: Span.empty_at(0) }
    for passed, fork in forks {
      invariant holds(branch.window, items, branch.span)
      invariant branch.span == if passed > 0 { forks[passed - 1] } else { last_of(waiting) }
      invariant are_holding(saved, items, without_last(waiting) + forks[..passed])
      invariant Tracked.add.calls.size == added + branch.span.size() - last_of(waiting).size()
      invariant copies_made() <= step + 1 + saved.size

      branch.grow_to(items, fork, add)
      Branch { window: branch.window.copied(), span: branch.span }.save(edit saved)
    }

    branch.grow_to(items, stop, add)
    readings.push(branch.window.read(read))
    if visit.is_kept { branch.save(edit saved) }
  }

  @route.in_asked_order(readings)
}

spec fn are_holding<Item, Summary: Owned>(
  branches: [Branch<Item, Summary>],
  items: [Item],
  spans: [Span],
) -> Bool {
  branches.size == spans.size and every i, branch in branches {
    branch.span == spans[i] and holds(branch.window, items, branch.span)
  }
}

spec fn last_of(saved: [Span]) -> Span { saved.last() else Span.empty_at(0) }

spec fn additions_along(stops: [Span], visits: [Visit]) -> Int {
  claim result <= total_size(stops)

  stop = stops.last() else return 0
  earlier = stops[..stops.size - 1]
  additions_along(earlier, visits) + stop.size() - last_of(saved_after(visits, earlier.size)).size()
}
