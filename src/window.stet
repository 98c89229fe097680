// Moves a summary from one slice of a list to another, an item at a time.
//
// The caller's functions are inlined into these loops, so a sum or a maximum becomes vector code.

import cpu/simd512
import ./range { Span }
import ./tracked { Side, Tracked }

pub spec fn holds<Item, Summary: Owned>(
  window: Tracked<Item, Summary>,
  items: [Item],
  span: Span,
) -> Bool {
  span.end <= items.size and identical(window.held.items, items[span.start..span.end])
}

// The item that's being added, and all that the window already holds, are in `items[start..end]`.
pub spec fn stays_within<Item, Summary: Owned>(
  window: Tracked<Item, Summary>,
  added: Item,
  items: [Item],
  start: Int,
  end: Int,
) -> Bool {
  is_within(added, items, start, end)
    and every item in window.held.items { is_within(item, items, start, end) }
}

spec fn is_within<Item>(item: Item, items: [Item], start: Int, end: Int) -> Bool {
  any at in start..end { 0 <= at < items.size and identical(items[at], item) }
}

// The number of positions that are in both spans.
pub fn overlap(a: Span, b: Span) -> Size { max(0, min(a.end, b.end) - max(a.start, b.start)) }

// Widens the window to a span that contains it.
//
// It's internal so that an importer's release won't prove its `proved require` again.
internal simd fn grow<Item, Summary: Owned, E>(
  edit window: Tracked<Item, Summary>,
  items: [Item],
  from: Span,
  to: Span,
  add: fn(edit Summary, Item, Side) fails E,
) fails E {
  require to.start <= from.start, from.end <= to.end <= items.size
  proved require to.contains(from) and holds(window, items, from)
  claim if succeeds { holds(window, items, to) }
  claim if succeeds { Tracked.add.calls.size == to.size() - from.size() }

  simd512.enable()
  for at in reverse to.start..from.start {
    // The window's front has got to `at`.
    invariant identical(window.held.items, items[at..from.end])
    invariant Tracked.add.calls.size == from.start - at

    window.add(items[at], :front, add)
  }

  for at in from.end..to.end {
    // Its front is in place, and its back has got to `at`.
    invariant identical(window.held.items, items[to.start..at])

    window.add(items[at], :back, add)
  }
}

// Narrows the window to a span that's inside it.
simd fn shrink<Item, Summary: Owned, E>(
  edit window: Tracked<Item, Summary>,
  items: [Item],
  from: Span,
  to: Span,
  remove: fn(edit Summary, Item, Side) fails E,
) fails E {
  require from.start <= to.start, to.end <= from.end <= items.size
  proved require holds(window, items, from)
  claim if succeeds { holds(window, items, to) }
  claim if succeeds { Tracked.remove.calls.size == from.size() - to.size() }

  simd512.enable()
  for at in from.start..to.start {
    // The window's front has got to `at`.
    invariant identical(window.held.items, items[at..from.end])
    invariant Tracked.remove.calls.size == at - from.start

    window.remove(items[at], :front, remove)
  }

  for at in reverse to.end..from.end {
    // Its front is in place, and its back has got to `at`.
    invariant identical(window.held.items, items[to.start..at])
    invariant Tracked.remove.calls.size == to.start - from.start + from.end - at

    window.remove(items[at], :back, remove)
  }
}

// Moves the window to any span, touching only the items that are in just one of the two.
//
// The textbook order is to grow and then shrink, which adds and removes every item in a gap between
// the spans. Shrinking first skips the gap, and the summary never holds more than one range's
// items.
internal fn slide<Item, Summary: Owned, E>(
  edit window: Tracked<Item, Summary>,
  items: [Item],
  from: Span,
  to: Span,
  add: fn(edit Summary, Item, Side) fails E,
  remove: fn(edit Summary, Item, Side) fails E,
) fails E {
  require from.end <= items.size, to.end <= items.size
  proved require holds(window, items, from)
  claim if succeeds { holds(window, items, to) }
  claim if succeeds { Tracked.add.calls.size == to.size() - overlap(from, to) }
  claim if succeeds { Tracked.remove.calls.size == from.size() - overlap(from, to) }

  if overlap(from, to) > 0 {
    kept = Span { start: max(from.start, to.start), end: min(from.end, to.end) }
    shrink(edit window, items, from, kept, remove)
    grow(edit window, items, kept, to, add)
  } else {
    shrink(edit window, items, from, Span.empty_at(from.end), remove)
    grow(edit window, items, Span.empty_at(to.start), to, add)
  }
}
