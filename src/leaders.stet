// Finds the most common id in each range, and the smallest of those that tie.
//
// A window moves far more often than it's read. So instead of a heap, this has tallies whose moves
// take constant time. With few ids, a read looks at all their counts. With v of them, it looks at
// about sqrt(v) groups, or at the window's own ids if those are fewer.

import parallel
import ./chunks { chunks_are_full, item_is_in_its_chunk }
import ./grouped { Grouped }
import ./ids { Numbering }
import ./order { curve_order, leg_count_for, moves_along, visits_all }
import ./range { Span }
import ./tally { Tally, is_tally_of }

// The value that's most common in a range, by its id or by one of its positions.
pub data Leader { index: Size, count: Size }

// The leader of an empty range.
pub const nobody = Leader { index: 0, count: 0 }

// The value is in the slice `count` times. No other is there more often, or as often and smaller.
pub spec fn is_most_common<Item: Key + Ordered>(value: Item, count: Int, slice: [Item]) -> Bool {
  count > 0
    and slice.count_of(value) == count
    and every other in slice { is_beaten(other, value, count, slice) }
}

pub spec fn is_beaten<Item: Key + Ordered>(
  other: Item,
  value: Item,
  count: Int,
  slice: [Item],
) -> Bool {
  slice.count_of(other) < count or (slice.count_of(other) == count and value <= other)
}

// It has a position of the span's most common value.
pub spec fn is_leader<Item: Key + Ordered>(leader: Leader, items: [Item], span: Span) -> Bool {
  span.end <= items.size
    and leader.index < items.size
    and is_most_common(items[leader.index], leader.count, items[span.start..span.end])
}

// No id is in the span more often than the leader, or as often unless it's larger.
pub spec fn is_leading_id(leader: Leader, ids: [u32], span: Span) -> Bool {
  opaque
  if span.end > ids.size or leader.index > u32.max_value() { return false }
  slice = ids[span.start..span.end]
  leader.count == slice.count_of(u32(leader.index)) and every id: u32 {
    slice.count_of(id) < leader.count or (slice.count_of(id) == leader.count and leader.index <= id)
  }
}

pub spec fn are_leading_ids(leaders: [Leader], ids: [u32], spans: [Span]) -> Bool {
  leaders.size == spans.size and every i, span in spans { is_leading_id(leaders[i], ids, span) }
}

internal trait Leading: Tally {
  leader(self, window: [u32]) -> Leader uses nothing
    proved require every id: u32 { @count(id) == window.count_of(id) }
    claim result.index <= u32.max_value() and result.count == @count(u32(result.index))
    claim every id: u32 {
      @count(id) < result.count or (@count(id) == result.count and result.index <= id)
    }
}

// A tally of few ids, which is just their counts.
type Flat { counts: List<Int> }
  claim @counts.size <= u32.max_value() and every count in @counts { count >= 0 }

Flat is Tally {
  spec fn count(self, id: u32) -> Int { @counts.get(id) else 0 }

  spec fn room(self, id: u32) -> Int {
    if id < @counts.size { Size.largest() } else { 0 }
  }

  fn add(edit self, id: u32) { @counts[id] += 1 }
  fn remove(edit self, id: u32) { @counts[id] -= 1 }
}

Flat is Leading {
  fn leader(self, _window: [u32]) -> Leader { leader_of(@counts) }
}

simd fn leader_of(counts: [Int]) -> Leader {
  proved require every count in counts { count >= 0 }
  claim result == nobody or result.index < counts.size
  claim result.count == (counts.get(result.index) else 0)
  claim every id, count in counts {
    count < result.count or (count == result.count and result.index <= id)
  }

  var count = 0
  for done, each_count in counts {
    invariant count >= 0 and (counts[..done].has(count) or (done == 0 and count == 0))

    count = max(count, each_count)
  }

  Leader { index: counts.find(count) else return nobody, count }
}

internal fn leaders_of(numbering: Numbering, spans: [Span]) -> List<Leader> {
  proved require numbering.is_in_range() and every span in spans { span.end <= numbering.ids.size }
  claim never panics
  claim are_leading_ids(result, numbering.ids, spans)

  ids = numbering.ids
  order = curve_order(spans)
  moves = moves_along(spans, order)
  leg_count = leg_count_for(moves, ids.size)

  // Looking at a count takes about a quarter of the time that a move saves.
  if i128(numbering.id_count) * spans.size <= 4 * moves {
    in_legs(ids, spans, order, leg_count, Flat { counts: List.filled(numbering.id_count, 0) })
  } else {
    in_legs(ids, spans, order, leg_count, Grouped(numbering))
  }
}

// Cuts a route into legs, and answers them on all cores.
fn in_legs<T: Leading + Owned + Copy>(
  ids: [u32],
  spans: [Span],
  order: [Size],
  leg_count: Int,
  empty: T,
) -> List<Leader> {
  proved require visits_all(order, spans.size) and is_tally_of(empty, ids, 0, 0)
  proved require leg_count > 0 and every span in spans { span.end <= ids.size }
  claim never panics
  claim are_leading_ids(result, ids, spans)

  leg_size = order.size / leg_count + 1
  legs = order.chunks(leg_size).list()
  proof chunks_are_full(order, leg_size)

  // With parallel.map, an importer's release couldn't prove what the call requires.
  answers = parallel.filled_by(legs.size, number => along_leg(ids, spans, legs[number], empty))

  var leaders = List.filled(spans.size, nobody)
  for number, leg in legs {
    for step, index in leg {
      invariant every earlier in legs[..number] { are_answered(leaders, ids, spans, earlier) }
      invariant are_answered(leaders, ids, spans, leg[..step])

      leaders[index] = answers[number][step]
    }
  }

  prove every at, index in order { is_leading_id(leaders[index], ids, spans[index]) } by {
    item_is_in_its_chunk(legs, order, leg_size, at)
  }

  leaders
}

spec fn are_answered(leaders: [Leader], ids: [u32], spans: [Span], indexes: [Size]) -> Bool {
  every index in indexes {
    index < leaders.size and index < spans.size and is_leading_id(leaders[index], ids, spans[index])
  }
}

fn along_leg<T: Leading + Owned + Copy>(
  ids: [u32],
  spans: [Span],
  leg: [Size],
  empty: T,
) -> List<Leader> {
  proved require is_tally_of(empty, ids, 0, 0)
  proved require every index in leg { index < spans.size and spans[index].end <= ids.size }
  claim never panics
  claim result.size == leg.size
  claim every step, index in leg {
    spans.get(index) is some(span) and is_leading_id(result[step], ids, span)
  }

  // Gathering the stops first saves a wait for memory at each one.
  stops = leg.map(index => spans[index])
  var tally = copy empty, from = Span.empty_at(0), found = List<Leader>()
  for step, stop in stops {
    invariant is_tally_of(tally, ids, from.start, from.end)
    invariant are_leading_ids(found, ids, stops[..step])

    tally.slide(ids, from, stop)
    from = stop
    found.push(tally.leader(ids[stop.start..stop.end]))
  }

  found
}
