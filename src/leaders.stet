// Finds the most common id in each range, and the smallest of those that tie.
//
// A window moves far more often than it's read. So instead of a heap, this has tallies whose moves
// take constant time. With few ids, a read looks at all their counts. With v of them, it looks at
// about sqrt(v) groups, or at the window's own ids if those are fewer.

import parallel
import ./chunks { chunks_are_full, item_is_in_its_chunk }
import ./grouped { Grouped }
import ./ids { Numbering }
import ./order { curve_order, leg_count_for, moves_along, visits_all }
import ./range { Span }
import ./standing { Standing }
import ./tally { Tally, is_tally_of }

// In an empty window every id has a count of 0, so the smallest leads.
pub const all_tied_at_zero = Standing { id: 0, count: 0 }

// No id is in the span more often than the leader, or as often unless it's larger.
pub spec fn is_leading_id(leader: Standing, ids: [u32], span: Span) -> Bool {
  opaque
  if span.end > ids.size { return false }
  slice = ids[span.start..span.end]
  leader.count == slice.count_of(leader.id) and every id: u32 {
    slice.count_of(id) < leader.count or (slice.count_of(id) == leader.count and leader.id <= id)
  }
}

pub spec fn are_leading_ids(leaders: [Standing], ids: [u32], spans: [Span]) -> Bool {
  leaders.size == spans.size and every i, span in spans { is_leading_id(leaders[i], ids, span) }
}

internal trait Leading: Tally {
  leader(self, window: [u32]) -> Standing uses nothing
    proved require every id: u32 { @count(id) == window.count_of(id) }
    claim result.count == @count(result.id)
    claim every id: u32 {
      @count(id) < result.count or (@count(id) == result.count and result.id <= id)
    }
}

// A tally of few ids, which is just their counts.
type Flat { counts: List<Int> }
  claim @counts.size <= u32.max_value() and every count in @counts { count >= 0 }

Flat is Tally {
  spec fn count(self, id: u32) -> Int { @counts.get(id) else 0 }

  spec fn room(self, id: u32) -> Int {
    if id < @counts.size { Size.largest() } else { 0 }
  }

  fn add(edit self, id: u32) { @counts[id] += 1 }
  fn remove(edit self, id: u32) { @counts[id] -= 1 }
}

Flat is Leading {
  fn leader(self, _window: [u32]) -> Standing { leader_of(@counts) }
}

simd fn leader_of(counts: [Int]) -> Standing {
  proved require counts.size <= u32.max_value() and every count in counts { count >= 0 }
  claim result == all_tied_at_zero or result.id < counts.size
  claim result.count == (counts.get(result.id) else 0)
  claim every id, count in counts {
    count < result.count or (count == result.count and result.id <= id)
  }

  var count = 0
  for done, each_count in counts {
    invariant count >= 0 and (counts[..done].has(count) or (done == 0 and count == 0))

    count = max(count, each_count)
  }

  id = counts.find(count) else return all_tied_at_zero
  Standing { id: u32(id), count }
}

internal fn leaders_of(numbering: Numbering, spans: [Span]) -> List<Standing> {
  proved require numbering.is_in_range() and every span in spans { span.end <= numbering.ids.size }
  claim never panics
  claim are_leading_ids(result, numbering.ids, spans)

  ids = numbering.ids
  order = curve_order(spans)
  moves = moves_along(spans, order)
  leg_count = leg_count_for(moves, ids.size)

  // Looking at a count takes about a quarter of the time that a move saves.
  if i128(numbering.id_count) * spans.size <= 4 * moves {
    in_legs(ids, spans, order, leg_count, Flat { counts: List.filled(numbering.id_count, 0) })
  } else {
    in_legs(ids, spans, order, leg_count, Grouped(numbering))
  }
}

// Cuts a route into legs, and answers them on all cores.
fn in_legs<T: Leading + Owned + Copy>(
  ids: [u32],
  spans: [Span],
  order: [Size],
  leg_count: Int,
  empty: T,
) -> List<Standing> {
  proved require visits_all(order, spans.size) and is_tally_of(empty, ids, 0, 0)
  proved require leg_count > 0 and every span in spans { span.end <= ids.size }
  claim never panics
  claim are_leading_ids(result, ids, spans)

  leg_size = order.size / leg_count + 1
  legs = order.chunks(leg_size).list()
  proof chunks_are_full(order, leg_size)

  // With parallel.map, an importer's release couldn't prove what the call requires.
  answers = parallel.filled_by(legs.size, number => along_leg(ids, spans, legs[number], empty))

  var leaders = List.filled(spans.size, all_tied_at_zero)
  for number, leg in legs {
    for step, index in leg {
      invariant every earlier in legs[..number] { are_answered(leaders, ids, spans, earlier) }
      invariant are_answered(leaders, ids, spans, leg[..step])

      leaders[index] = answers[number][step]
    }
  }

  prove every at, index in order { is_leading_id(leaders[index], ids, spans[index]) } by {
    item_is_in_its_chunk(legs, order, leg_size, at)
  }

  leaders
}

spec fn are_answered(leaders: [Standing], ids: [u32], spans: [Span], indexes: [Size]) -> Bool {
  every index in indexes {
    index < leaders.size and index < spans.size and is_leading_id(leaders[index], ids, spans[index])
  }
}

fn along_leg<T: Leading + Owned + Copy>(
  ids: [u32],
  spans: [Span],
  leg: [Size],
  empty: T,
) -> List<Standing> {
  proved require is_tally_of(empty, ids, 0, 0)
  proved require every index in leg { index < spans.size and spans[index].end <= ids.size }
  claim never panics
  claim result.size == leg.size
  claim every step, index in leg {
    spans.get(index) is some(span) and is_leading_id(result[step], ids, span)
  }

  // Gathering the stops first saves a wait for memory at each one.
  stops = leg.map(index => spans[index])
  var tally = copy empty, from = Span.empty_at(0), found = List<Standing>()
  for step, stop in stops {
    invariant is_tally_of(tally, ids, from.start, from.end)
    invariant are_leading_ids(found, ids, stops[..step])

    tally.slide(ids, from, stop)
    from = stop
    found.push(tally.leader(ids[stop.start..stop.end]))
  }

  found
}
