// Finds the most common id in each range, and the smallest of those that tie.

import ./flat { Flat }
import ./grouped { Grouped }
import ./ids { Numbering }
import ./leading { Leading, all_tied_at_zero }
import ./legs { answer_in_legs, leg_count_for }
import ./order { curve_order, moves_along, visits_all }
import ./range { Span }
import ./standing { Standing }
import ./tally { Tally, is_tally_of }

// No id is in the span more often than this one, or as often unless it's larger.
pub spec fn is_leading_id(leading: Standing, ids: [u32], span: Span) -> Bool {
  opaque
  if span.end > ids.size { return false }
  slice = ids[span.start..span.end]
  leading.count == slice.count_of(u32(leading.id)) and every id: u32 {
    slice.count_of(id) < leading.count or (slice.count_of(id) == leading.count and leading.id <= id)
  }
}

pub spec fn are_leading_ids(standings: [Standing], ids: [u32], spans: [Span]) -> Bool {
  standings.size == spans.size and every i, span in spans { is_leading_id(standings[i], ids, span) }
}

// It's internal so that an importer's release won't prove its `proved require` again.
internal fn leading_ids_of(numbering: Numbering, spans: [Span]) -> List<Standing> {
  proved require numbering.is_in_range() and every span in spans { span.end <= numbering.ids.size }
  claim never panics
  claim are_leading_ids(result, numbering.ids, spans)

  ids = numbering.ids
  order = curve_order(spans)
  moves = moves_along(spans, order)
  leg_count = leg_count_for(moves, ids.size)

  // Looking at a count takes about a quarter of the time that a move saves.
  if i128(numbering.id_count) * spans.size <= 4 * moves {
    by_tally(ids, spans, order, leg_count, Flat(numbering.id_count))
  } else {
    by_tally(ids, spans, order, leg_count, Grouped(numbering))
  }
}

fn by_tally<T: Leading + Owned + Copy>(
  ids: [u32],
  spans: [Span],
  order: [Size],
  leg_count: Int,
  empty: T,
) -> List<Standing> {
  proved require visits_all(order, spans.size) and is_tally_of(empty, ids, 0, 0)
  proved require leg_count > 0 and every span in spans { span.end <= ids.size }
  claim never panics
  claim are_leading_ids(result, ids, spans)

  answer_in_legs(spans, order, leg_count, all_tied_at_zero, stops => along_leg(ids, stops, empty))
}

fn along_leg<T: Leading + Owned + Copy>(ids: [u32], stops: [Span], empty: T) -> List<Standing> {
  proved require is_tally_of(empty, ids, 0, 0) and every stop in stops { stop.end <= ids.size }
  claim never panics

  // A guard's proof only follows short claims, so the size has one of its own.
  claim result.size == stops.size
  claim are_leading_ids(result, ids, stops)

  var tally = copy empty, from = Span.empty_at(0), found = List<Standing>()
  for step, stop in stops {
    // The tally holds the last stop.
    invariant is_tally_of(tally, ids, from.start, from.end)
    invariant are_leading_ids(found, ids, stops[..step])

    tally.slide(ids, from, stop)
    from = stop
    found.push(tally.leading_id(ids[stop.start..stop.end]))
  }

  found
}
