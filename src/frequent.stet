// Picks out the few values that come often, so that a window can slide over just their items.
//
// The list is cut into blocks, and a value is frequent if it's near the top in any of them. Each
// block notes how often one of the others can be in it. A frequent value that beats the sum of
// those, for the blocks that a range touches, beats all the values that were left out.

import parallel
import ./ids { Numbering }
import ./leaders { Leader, leaders_of }
import ./range { Span }

// Each word of marks has to lie in one block.
pub type BlockSize = Size where it > 0 and it % 64 == 0

// A Map's key that points to an item, and so doesn't copy it.
data Borrowed<Item> { item: read Item }

// A position of each value that's frequent in a block, and the highest count of any other there.
data Survey { frequent: List<Size>, rare_limit: Size }

data Sighting { offset: u32, count: u32 }

fn Survey.of<Item: Key>(block: [Item], start: Size) -> Survey {
  var sightings = Map<Borrowed<Item>, Sighting>(), top = 0
  sightings.reserve(block.size)
  for offset, item in block {
    edit seen =
      sightings.get_or_insert(Borrowed { item }, Sighting { offset: u32(offset), count: 0 })
    seen.count += 1
    top = max(top, Int(seen.count))
  }

  // Even among values that are all rare, a few come two or three times by chance.
  least = max(4, top / 3)
  var survey = Survey { frequent: [], rare_limit: 0 }
  for _, seen in sightings {
    if seen.count >= least {
      survey.frequent.push(start + seen.offset)
    } else {
      survey.rare_limit = max(survey.rare_limit, Int(seen.count))
    }
  }

  survey
}

// Which of 64 consecutive items are frequent, and how many are before them.
data Marks { bits: u64, before: Size }

pub type Frequent {
  // The frequent items alone, and for each id a position of its value in the whole list.
  numbering: Numbering,
  positions: List<Size>,
  marks: List<Marks>,
  block_size: BlockSize,
  // The total of the rare limits before each block, and then of them all.
  rare_totals: List<Size>,
}

// Returns the ids of a block's frequent items, and a bit for each item that says if it's one.
fn pick_out<Item: Key>(block: [Item], values: Set<Item>) -> (List<u32>, List<u64>) {
  var ids = List<u32>(), words = List.filled(block.size.ceil_div(64), u64(0))
  for offset, item in block {
    id = values.position(item) else continue
    ids.push(u32(id))
    words[offset / 64] |= u64(1) << (offset % 64)
  }

  (ids, words)
}

// Returns none if no value is frequent, or if so many items are that little would be saved.
pub fn Frequent.of<Item: Key + Ordered + Copy>(items: [Item], block_size: BlockSize) -> Frequent? {
  blocks = items.chunks(block_size).list()
  surveys =
    parallel.filled_by(blocks.size, number => Survey.of(blocks[number], number * block_size))
  var found = Map<Item, Size>(), rare_totals: List<Size> = [0]
  for number, survey in surveys {
    for position in survey.frequent { found.set(items[position], position) }
    rare_totals.push(rare_totals[number] + survey.rare_limit)
  }

  if found.is_empty() { return none }
  var positions = found.values(), values = Set<Item>()
  positions.sort_with((a, b) => items[a] < items[b])
  for position in positions { values.add(items[position]) }

  picked = parallel.map(blocks, block => pick_out(block, values))
  frequent_count = picked.sum(((ids, _)) => ids.size)
  if frequent_count > items.size / 4 * 3 { return none }

  var ids = List<u32>(), marks = List<Marks>(), before = 0
  ids.reserve(frequent_count)
  for (block_ids, words) in picked {
    ids.extend(block_ids)
    for bits in words {
      marks.push(Marks { bits, before })
      before += bits.count_ones()
    }
  }

  marks.push(Marks { bits: 0, before })
  numbering = Numbering { ids, id_count: positions.size }
  Frequent { numbering, positions, marks, block_size, rare_totals }
}

// The number of frequent items before a position.
fn Frequent.count_before(self, position: Size) -> Size {
  marks = @marks[position / 64]
  marks.before + (marks.bits & ((u64(1) << (position % 64)) - 1)).count_ones()
}

// No value but a frequent one is in the span more often than this.
fn Frequent.rare_limit(self, span: Span) -> Int {
  @rare_totals[span.end.ceil_div(@block_size)] - @rare_totals[span.start / @block_size]
}

// Returns each range's leader by its position, or `nobody` where a rare value might lead or tie.
pub fn Frequent.sure_leaders(self, spans: [Span]) -> List<Leader> {
  claim result.size == spans.size

  narrowed = parallel.map(spans, span => Span {
    start: @count_before(span.start),
    end: @count_before(span.end),
  })

  var found = leaders_of(@numbering, narrowed)
  for index, edit leader in found {
    is_sure = leader.count > @rare_limit(spans[index])
    leader = if is_sure {
      Leader { ..leader, index: @positions[leader.index] }
    } else {
      leaders.nobody
    }
  }

  found
}
