// Finds the most common id in each range, and the smallest of those that tie.
//
// A window moves far more often than it's read. So instead of a heap, this has tallies whose moves
// take constant time. With few ids, a read looks at all their counts. With v of them, it looks at
// about sqrt(v) groups.

import parallel
import ./ids { Numbering }
import ./order { curve_order, moves_along }
import ./range { Span }
import ./sliding { Plan }

// The value that's most common in a range, by its id or by one of its positions.
pub data Leader { index: Size, count: Size }

// The leader of an empty range.
pub const nobody = Leader { index: 0, count: 0 }

// Consecutive ids form groups, and each group has a run of `levels`. The level at offset c in a run
// is the number of that group's ids that are in the window more than c times. So a run never rises,
// and the number of its levels that aren't 0 is the group's highest count.
type Tally {
  group_size: Size,
  levels: List<u32>,
  // Where each group's run starts, and then where the last one ends.
  run_starts: List<Size>,
  // For each id, the start of its group's run plus its count, which is the level that it raises
  // next.
  cursors: List<Size>,
}

fn Tally.new(numbering: Numbering) -> Tally {
  var totals = List.filled(numbering.id_count, 0)
  for id in numbering.ids { totals[id] += 1 }

  // No id is in the window more often than in the list, so all the runs are no longer than the
  // list.
  group_size = totals.size.isqrt() + 1
  var levels = List<u32>(), run_starts: List<Size> = [0]
  for group in totals.chunks(group_size) {
    levels.grow_by(group.max() else panic("a chunk is never empty"), 0)
    run_starts.push(levels.size)
  }

  cursors = List.filled_by(totals.size, id => run_starts[id / group_size])
  Tally { group_size, levels, run_starts, cursors }
}

fn Tally.add(edit self, id: u32) {
  @levels[@cursors[id]] += 1
  @cursors[id] += 1
}

fn Tally.remove(edit self, id: u32) {
  @cursors[id] -= 1
  @levels[@cursors[id]] -= 1
}

fn Tally.leader(self) -> Leader {
  var count: Size = 0, leading_group = 0
  for group in 0..@run_starts.size - 1 {
    run = @levels[@run_starts[group]..@run_starts[group + 1]]
    if count < run.size and run[count] > 0 {
      count = run.partition_point(level => level > 0)
      leading_group = group
    }
  }

  if count == 0 { return nobody }
  first_id = leading_group * @group_size
  offset = @cursors[first_id..].find(@run_starts[leading_group] + count)
    else panic("no id has its group's highest count")
  Leader { index: first_id + offset, count }
}

simd fn leader_of(counts: [Int]) -> Leader {
  var count = 0
  for each_count in counts { count = max(count, each_count) }
  Leader { index: counts.find(count) else return nobody, count }
}

pub fn leaders_of(numbering: Numbering, spans: [Span]) -> List<Leader> {
  claim result.size == spans.size

  ids = numbering.ids
  order = curve_order(spans)
  moves = moves_along(spans, order)

  // Each leg has to fill a window of its own, so there are only as many as can pay for that.
  leg_count = Int((moves / (8 * ids.size + 100_000)).clamp(1, 16))

  // Looking at a count takes about a quarter of the time that a move saves.
  if i128(numbering.id_count) * spans.size <= 4 * moves {
    return in_legs(
      ids.size,
      spans,
      order,
      leg_count,
      plan => plan.answer(
        ids,
        List.filled(numbering.id_count, 0),
        (edit counts, id, _) => { counts[id] += 1 },
        (edit counts, id, _) => { counts[id] -= 1 },
        counts => leader_of(counts),
      ),
    )
  }

  empty = Tally(numbering)
  in_legs(
    ids.size,
    spans,
    order,
    leg_count,
    plan => plan.answer(
      ids,
      empty,
      (edit tally, id, _) => tally.add(id),
      (edit tally, id, _) => tally.remove(id),
      Tally.leader,
    ),
  )
}

// Cuts a route into legs, and answers them on all cores.
fn in_legs(
  item_count: Size,
  spans: [Span],
  order: [Size],
  leg_count: Int,
  answer: pure fn(Plan) -> List<Leader>,
) -> List<Leader> {
  require every span in spans { span.end <= item_count }
  claim result.size == spans.size

  legs = order.chunks(order.size / leg_count + 1).list()
  answers = parallel.map(legs, leg => {
    stops = leg.map(index => spans[index])
    answer(Plan.along(item_count, stops, List.filled_by(stops.size, step => Size(step))))
  })

  var leaders = List.filled(spans.size, nobody)
  for number, leg in legs {
    for step, index in leg { leaders[index] = answers[number][step] }
  }

  leaders
}
