// Counts the different values in each range.
//
// An item at one end of the window counts just if its nearest equal, toward the other end, is
// outside the window. So with a link from each item to that one, a move needs no table of counts,
// and a run of moves is one pass of vector comparisons.

part proofs/distinct

import parallel
import cpu/simd512
import ./counts { Counts }
import ./ids { Numbering }
import ./order { curve_order }
import ./range { Span }
import ./tally { Tally, is_tally_of }

// The number of items that don't equal any before them.
pub spec fn distinct_count<Item: Key>(items: [Item]) -> Int {
  claim 0 <= result <= items.size

  if items.is_empty() { return 0 }
  earlier = items[..items.size - 1]
  distinct_count(earlier) + Int(not earlier.has(items[items.size - 1]))
}

pub spec fn are_distinct_counts<Item: Key>(counts: [Int], items: [Item], spans: [Span]) -> Bool {
  counts.size == spans.size and every i, span in spans {
    span.end <= items.size and counts[i] == distinct_count(items[span.start..span.end])
  }
}

pub fn distinct_counts<Item: Key + Copy>(items: [Item], spans: [Span]) -> List<Int> {
  require every span in spans { span.end <= items.size }
  claim never panics

  // A guard's proof only follows short claims, so the size has one of its own.
  claim result.size == spans.size
  claim are_distinct_counts(result, items, spans)

  distinct_ids(Numbering.of(items), spans)
}

// It's internal so that an importer's release won't prove its `proved require` again.
internal fn distinct_ids(take numbering: Numbering, spans: [Span]) -> List<Int> {
  proved require every span in spans { span.end <= numbering.ids.size }
  proved require numbering.is_in_range()
  claim never panics
  claim result.size == spans.size
  claim are_distinct_counts(result, numbering.ids, spans)

  if numbering.ids.size <= u32.max_value() {
    by_links(numbering, spans)
  } else {
    by_tally(numbering, spans)
  }
}

// Each step's change in the count is independent of the others, so all cores work them out. The
// back end's are done first, so that one list can hold the links in each direction in turn.
fn by_links(take numbering: Numbering, spans: [Span]) -> List<Int> {
  proved require numbering.ids.size <= u32.max_value()
  proved require every span in spans { span.end <= numbering.ids.size }
  proved require numbering.is_in_range()
  claim never panics
  claim result.size == spans.size
  claim are_distinct_counts(result, numbering.ids, spans)

  // The links overwrite the ids, so the proofs keep their own.
  ids: ProofOnly<List<u32>> = proof_only(numbering.ids)
  order = curve_order(spans)
  stops = order.map(index => spans[index])
  var links = backward_links(numbering)
  var changes = parallel.filled_by(stops.size, step => {
    change_at_back(links, origin(stops, step), stops[step].end, ids)
  })

  prove every step, change in changes {
    change
      == distinct_in(ids, origin(stops, step).start, stops[step].end)
        - distinct_in(ids, origin(stops, step).start, origin(stops, step).end)
  }

  spec at_back = changes
  turn_forward(edit links, ids)
  changes.parallel_each((step, edit change) => {
    invariant changes.size == stops.size
    invariant every at, each_change in changes {
      each_change == if at < step { change_on_step(ids, stops, at) } else { at_back[at] }
    }

    change += change_at_front(links, origin(stops, step).start, stops[step], ids)
  })

  var counts = List.filled(spans.size, 0), count = 0
  for step, change in changes {
    invariant counts.size == spans.size
    invariant step == 0 or count == distinct_in(ids, stops[step - 1].start, stops[step - 1].end)
    invariant every index in order[..step] {
      counts[index] == distinct_in(ids, spans[index].start, spans[index].end)
    }

    prove change == change_on_step(ids, stops, step)
    count = if origin(stops, step).size() == 0 { change } else { count + change }
    counts[order[step]] = count
  }

  counts
}

// The window that a step slides from. That's the stop before it, unless an empty one is nearer.
fn origin(stops: [Span], step: Int) -> Span {
  to = stops[step]
  if stops.get(step - 1) is some(from)
      and (to.start - from.start).abs() + (to.end - from.end).abs() < to.size() {
    return from
  }

  Span.empty_at(to.start)
}

// For each item, the position just past the last equal one before it, or 0 if there's none.
fn backward_links(take numbering: Numbering) -> List<u32> {
  proved require numbering.ids.size <= u32.max_value()
  proved require numbering.is_in_range()
  claim never panics
  claim are_backward_links(numbering.ids, result)

  spec ids = numbering.ids
  var latest = List.filled(numbering.id_count, u32(0)), links = take numbering.ids
  for position, edit link in links {
    invariant every id, past in latest {
      past <= position
        and (past == 0 or ids[past - 1] == id)
        and every at in Int(past)..position { ids[at] != id }
    }

    link = replace(edit latest[link], u32(position + 1))
  }

  links
}

// Makes each link the same for the next equal item, but measured from the end of the list.
fn turn_forward(edit links: [u32], ids: ProofOnly<List<u32>>) {
  proved require are_backward_links(ids, links) and links.size <= u32.max_value()
  claim never panics
  claim are_forward_links(ids, links)

  for position in 0..links.size {
    invariant every at, link in links {
      if at < position {
        is_forward_link(ids, at, link, position)
      } else {
        is_backward_link(ids, at, link)
      }
    }

    // A link of 0 wraps, so that its item writes to itself. A branch would be hard to predict.
    earlier = min(position, links[position] -% 1)
    links[earlier] = u32(links.size - position)
    links[position] = 0
  }
}

fn change_at_back(backward: [u32], from: Span, end: Size, ids: ProofOnly<List<u32>>) -> Int {
  proved require are_backward_links(ids, backward)
    and from.start <= end <= ids.size
    and from.end <= ids.size
  proved require ids.size <= u32.max_value()
  claim never panics
  claim result == distinct_in(ids, from.start, end) - distinct_in(ids, from.start, from.end)

  proof back_adds(ids, backward, from.start, min(from.end, end), max(from.end, end))
  passed = backward[min(from.end, end)..max(from.end, end)]
  (end - from.end).sign() * count_up_to(passed, u32(from.start))
}

fn change_at_front(forward: [u32], start: Size, to: Span, ids: ProofOnly<List<u32>>) -> Int {
  proved require are_forward_links(ids, forward) and start <= to.end <= ids.size
  proved require ids.size <= u32.max_value()
  claim never panics
  claim result == distinct_in(ids, to.start, to.end) - distinct_in(ids, start, to.end)

  proof front_adds(ids, forward, min(start, to.start), max(start, to.start), to.end)
  passed = forward[min(start, to.start)..max(start, to.start)]
  (start - to.start).sign() * count_up_to(passed, u32(forward.size - to.end))
}

simd fn count_up_to(links: [u32], limit: u32) -> Int {
  require links.size <= u32.max_value()
  claim result == links.count(link => link <= limit)

  simd512.enable()
  var count: u32 = 0
  for link in links { count += u32(link <= limit) }
  count
}

// For a list that's too long for its positions to fit in the links.
fn by_tally(numbering: Numbering, spans: [Span]) -> List<Int> {
  proved require every span in spans { span.end <= numbering.ids.size }
  proved require numbering.is_in_range()
  claim never panics
  claim result.size == spans.size
  claim are_distinct_counts(result, numbering.ids, spans)

  ids = numbering.ids
  order = curve_order(spans)
  var tally = Counts(numbering.id_count, min_count: 1)
  var answers = List.filled(spans.size, 0), from = Span.empty_at(0)
  for step, index in order {
    // The tally has the counts of the last range visited.
    invariant is_tally_of(tally, ids, from.start, from.end)
    invariant every done in order[..step] {
      answers[done] == distinct_in(ids, spans[done].start, spans[done].end)
    }

    tally.slide(ids, from, spans[index])
    from = spans[index]
    proof used_counts_are_distinct(tally.by_id, ids[from.start..from.end])
    answers[index] = tally.total
  }

  answers
}
