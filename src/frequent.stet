// Picks out the few values that come often, so that a window can slide over just their items.
//
// The list is cut into blocks, and a value is frequent if it's near the top in any of them. Each
// block notes how often one of the others can be in it. A frequent value that beats the sum of
// those, for the blocks that a range touches, beats all the values that were left out.

part proofs/frequent

import parallel
import ./chunks { are_chunks_of, chunks_are_full, shares_fit_the_list }
import ./ids { Numbering, is_ascending }
import ./leader { Leader, is_beaten, is_leader }
import ./leading_ids { is_leading_id, leading_ids_of }
import ./range { Span }
import ./standing { Standing }

// Each word of marks has to lie in one block, and a block's counts are kept in 32 bits.
pub type BlockSize = Size where 0 < it <= u32.max_value() and it % 64 == 0

// A Map's key that points to an item, and so doesn't copy it.
data Borrowed<Item> { item: read Item }

// A position of each value that's frequent in a block, and the highest count of any other there.
data Survey { frequent: List<Size>, rare_limit: Size }

// Each of the block's values is among the frequent ones, or within the limit.
spec fn Survey.covers<Item: Key>(self, block: [Item], start: Int) -> Bool {
  (every position in @frequent { start <= position < start + block.size }) and every item in block {
    block.count_of(item) <= @rare_limit
      or any position in @frequent { block[position - start] == item }
  }
}

data Sighting { offset: u32, count: u32 }

fn Survey.of<Item: Key>(block: [Item], start: Size) -> Survey {
  require block.size <= u32.max_value(), start + block.size <= Size.largest()
  claim never panics
  claim result.covers(block, start) and result.rare_limit <= block.size

  var sightings = Map<Borrowed<Item>, Sighting>(), top = 0
  sightings.reserve(block.size)
  for offset, item in block {
    invariant every key, seen in sightings {
      block.get(seen.offset) == key.item and seen.count == block[..offset].count_of(key.item)
    }

    invariant every earlier in block[..offset] { sightings.has(Borrowed { item: earlier }) }

    edit seen =
      sightings.get_or_insert(Borrowed { item }, Sighting { offset: u32(offset), count: 0 })
    seen.count += 1
    top = max(top, Int(seen.count))
  }

  // Even among values that are all rare, a few come two or three times by chance.
  least = max(4, top / 3)
  var survey = Survey { frequent: [], rare_limit: 0 }
  for _, seen in sightings {
    invariant every position in survey.frequent { start <= position < start + block.size }
    invariant survey.rare_limit <= block.size
    invariant every key, each_seen in sightings {
      _rest.has(key)
        or each_seen.count <= survey.rare_limit
        or survey.frequent.has(start + each_seen.offset)
    }

    if seen.count >= least {
      survey.frequent.push(start + seen.offset)
    } else {
      survey.rare_limit = max(survey.rare_limit, Int(seen.count))
    }
  }

  survey
}

// Which of 64 consecutive items are frequent, and how many are before them.
data Marks { bits: u64, before: Size }

pub type Frequent {
  // The frequent items alone, and for each id a position of its value in the whole list.
  numbering: Numbering,
  positions: List<Size>,
  marks: List<Marks>,
  block_size: BlockSize,
  // The total of the rare limits before each block, and then of them all.
  rare_totals: List<Size>,
  // For each item in the whole list, its id or `rare`.
  labels: ProofOnly<List<u32>>,
}
  claim @numbering.ids == frequent_ids(@labels) and are_marks_for(@marks, @labels)
  claim @numbering.id_count == @positions.size
  claim @marks.size == @labels.size.ceil_div(64) + 1
  claim @rare_totals.size == @labels.size.ceil_div(@block_size) + 1 and never_fall(@rare_totals)

pub spec fn Frequent.describes<Item: Key + Ordered>(self, items: [Item]) -> Bool {
  are_labels_of(@labels, items, @positions)
    and are_limits_for(@rare_totals, @labels, items, @block_size)
}

// The ids of a block's frequent items, and a bit for each item that says if it's one.
type Picked { ids: List<u32>, words: List<u64>, labels: ProofOnly<List<u32>> }
  claim @ids == frequent_ids(@labels) and @words.size == @labels.size.ceil_div(64)
  claim every word, bits in @words { are_bits_for(bits, @labels, 64 * word) }

fn pick_out<Item: Key>(block: [Item], values: Set<Item>) -> Picked {
  claim never panics
  claim result.labels == labels_of(block, values)

  labels: ProofOnly<List<u32>> = proof_only(labels_of(block, values))
  var ids = List<u32>(), words = List.filled(block.size.ceil_div(64), u64(0))
  for offset, item in block {
    invariant ids == frequent_ids(labels[..offset]) and words.size == block.size.ceil_div(64)
    invariant every word, bits in words { are_bits_for(bits, labels[..offset], 64 * word) }

    id = values.position(item) else continue
    ids.push(u32(id))
    words[offset / 64] |= u64(1) << (offset % 64)
  }

  Picked { ids, words, labels }
}

// Returns a position of each value that's frequent in some block, smallest value first.
fn frequent_positions<Item: Key + Ordered + Copy>(items: [Item], surveys: [Survey]) -> List<Size> {
  proved require every survey in surveys {
    every position in survey.frequent { position < items.size }
  }

  claim never panics
  claim is_ascending(items, result)
  claim every survey in surveys {
    every position in survey.frequent {
      any kept in result { items.get(position) == items[kept] }
    }
  }

  var found = Map<Item, Size>()
  for number, survey in surveys {
    invariant every value, position in found { items.get(position) == value }
    invariant every earlier in surveys[..number] { are_found(found, items, earlier.frequent) }

    for position in survey.frequent { found.set(items[position], position) }
  }

  var positions = found.values()
  positions.sort_with((a, b) => items[a] < items[b])
  prove every _, position in found { positions.has(position) }
  positions
}

spec fn are_found<Item: Key>(found: Map<Item, Size>, items: [Item], positions: [Size]) -> Bool {
  every position in positions { position < items.size and found.has(items[position]) }
}

// Returns the values at these positions, in the same order.
fn values_at<Item: Key + Ordered + Copy>(items: [Item], positions: [Size]) -> Set<Item> {
  proved require is_ascending(items, positions)
  claim never panics
  claim are_labels_of(labels_of(items, result), items, positions)

  var values = Set<Item>()
  for id, position in positions {
    invariant values.size == id
      and every done in 0..id { values.key_at(done) == items[positions[done]] }

    values.add(items[position])
  }

  values
}

fn running_limits(surveys: [Survey]) -> List<Size> {
  proved require surveys.sum(survey => survey.rare_limit) <= Size.largest()
  claim never panics
  claim result.size == surveys.size + 1 and never_fall(result)
  claim every number, survey in surveys { result[number + 1] - result[number] == survey.rare_limit }

  var totals: List<Size> = [0]
  for number, survey in surveys {
    invariant totals.size == number + 1
      and totals[number] == surveys[..number].sum(done => done.rare_limit)

    totals.push(totals[number] + survey.rare_limit)
  }

  totals
}

// Returns none if no value is frequent, or if so many items are that little would be saved.
pub fn Frequent.of<Item: Key + Ordered + Copy>(items: [Item], block_size: BlockSize) -> Frequent? {
  claim never panics
  claim if result is some(frequent) { frequent.describes(items) }

  blocks = items.chunks(block_size).list()
  proof chunks_are_full(items, block_size)
  surveys =
    parallel.filled_by(blocks.size, number => Survey.of(blocks[number], number * block_size))
  positions = frequent_positions(items, surveys)
  if positions.is_empty() { return none }

  values = values_at(items, positions)
  picked = parallel.map(blocks, block => pick_out(block, values))
  proof shares_fit_the_list(blocks, items, block_size, picked.map(block => block.ids.size))
  frequent_count = picked.sum(block => block.ids.size)
  if frequent_count > items.size / 4 * 3 { return none }

  labels: ProofOnly<List<u32>> = proof_only(labels_of(items, values))
  prove are_chunks_of(picked.map(block => block.labels), labels, block_size)
  (ids, marks) = joined(picked, frequent_count, block_size, labels)
  proof shares_fit_the_list(
    blocks,
    items,
    block_size,
    surveys.map(survey => Int(survey.rare_limit)),
  )
  rare_totals = running_limits(surveys)
  prove every number, survey in surveys { survey.covers(blocks[number], number * block_size) }
  prove every at, label in labels {
    label != rare
      or every number, block in blocks { block.count_of(items[at]) <= surveys[number].rare_limit }
  }

  numbering = Numbering { ids, id_count: positions.size }
  Frequent { numbering, positions, marks, block_size, rare_totals, labels }
}

// Returns the ids and the marks of all the blocks together.
fn joined(
  blocks: [Picked],
  id_count: Size,
  block_size: BlockSize,
  labels: ProofOnly<List<u32>>,
) -> (List<u32>, List<Marks>) {
  proved require are_chunks_of(blocks.map(block => block.labels), labels, block_size)
  claim never panics
  claim result.0 == frequent_ids(labels) and are_marks_for(result.1, labels)
  claim result.1.size == labels.size.ceil_div(64) + 1

  var ids = List<u32>(), marks = List<Marks>(), before = 0
  ids.reserve(id_count)
  spec var start = 0
  for number, block in blocks {
    invariant start == min(number * block_size, labels.size) and 0 <= start
    invariant ids == frequent_ids(labels[..start]) and marks.size == start.ceil_div(64)
    invariant are_marks_for(marks, labels) and before == frequent_before(labels, 64 * marks.size)

    spec end = start + block.labels.size
    prove start == 64 * marks.size
      and end == min(start + block_size, labels.size)
      and block.labels == labels[start..end]
    ids.extend(block.ids)
    for word, bits in block.words {
      invariant 64 * marks.size == start + 64 * word
      invariant are_marks_for(marks, labels) and before == frequent_before(labels, 64 * marks.size)

      proof ones_are_frequent(bits, labels, 64 * marks.size, 64)
      marks.push(Marks { bits, before })
      before += bits.count_ones()
    }

    spec start = end
  }

  marks.push(Marks { bits: 0, before })
  (ids, marks)
}

// The number of frequent items before a position.
fn Frequent.count_before(self, position: Size) -> Size {
  proved require position <= @labels.size
  claim never panics
  claim result == frequent_before(@labels, position)

  marks = @marks[position / 64]
  proof ones_are_frequent(marks.bits, @labels, position / 64 * 64, position % 64)
  marks.before + (marks.bits & ((u64(1) << (position % 64)) - 1)).count_ones()
}

// No value but a frequent one is in the span more often than this.
fn Frequent.rare_limit(self, span: Span) -> Int {
  @rare_totals[span.end.ceil_div(@block_size)] - @rare_totals[span.start / @block_size]
}

// What the frequent values show of a range. It's unsettled if a rare value might lead or tie.
pub type Verdict = settled(Leader) | unsettled

// It's internal so that an importer's release won't prove its `proved require` again.
internal fn Frequent.verdicts<Item: Key + Ordered>(
  self,
  items: [Item],
  spans: [Span],
) -> List<Verdict> {
  proved require @describes(items) and every span in spans { span.end <= items.size }
  claim never panics
  claim result.size == spans.size
  claim every i, verdict in result {
    if verdict is :settled(leader) { is_leader(leader, items, spans[i]) }
  }

  narrowed = parallel.filled_by(spans.size, index => Span {
    start: @count_before(spans[index].start),
    end: @count_before(spans[index].end),
  })

  prove every i, span in spans { narrowed[i].end <= @numbering.ids.size } by {
    narrowing_keeps_frequent(@labels, span)
  }

  by_id = leading_ids_of(@numbering, narrowed)
  var found = List<Verdict>()
  found.reserve(spans.size)
  for index, leading in by_id {
    invariant found.size == index and every i, verdict in found {
      if verdict is :settled(leader) { is_leader(leader, items, spans[i]) }
    }

    if leading.count > @rare_limit(spans[index]) {
      position = @positions[leading.id]
      proof sure_leader_leads(self, items, spans[index], narrowed[index], leading)
      found.push(:settled(Leader { position, count: leading.count }))
    } else {
      found.push(:unsettled)
    }
  }

  found
}
