// Why the marks count the frequent items, and why no other value can come more often than its
// limit.

part of frequent

// An item's label is its id if it's frequent, and otherwise this.
const rare = u32.max_value()

spec fn labels_of<Item: Key>(items: [Item], values: Set<Item>) -> [u32] {
  items.map(item => label_of(item, values))
}

spec fn label_of<Item: Key>(item: Item, values: Set<Item>) -> u32 {
  if values.position(item) is some(id) and 0 <= id < rare { u32(id) } else { rare }
}

spec fn frequent_ids(labels: [u32]) -> [u32] { labels.filter(label => label != rare) }

spec fn frequent_before(labels: [u32], end: Int) -> Int {
  labels[..max(0, min(end, labels.size))].count(label => label != rare)
}

spec fn is_frequent(labels: [u32], at: Int) -> Bool { 0 <= at < labels.size and labels[at] != rare }

// The bits say which of the 64 items from `start` are frequent.
spec fn are_bits_for(bits: u64, labels: [u32], start: Int) -> Bool {
  every bit in 0..64 { has_bit(bits, bit) == is_frequent(labels, start + bit) }
}

spec fn are_marks_for(marks: [Marks], labels: [u32]) -> Bool {
  every word, mark in marks {
    mark.before == frequent_before(labels, 64 * word) and are_bits_for(mark.bits, labels, 64 * word)
  }
}

spec fn ones_below(bits: u64, count: Int) -> Int {
  if 0 <= count < 64 { (bits & ((u64(1) << count) - 1)).count_ones() } else { bits.count_ones() }
}

proof fn one_more_bit(bits: u64, count: Int) {
  require 0 <= count < 64
  claim ones_below(bits, count + 1) == ones_below(bits, count) + Int(has_bit(bits, count))
}

proof fn ones_are_frequent(bits: u64, labels: [u32], start: Int, count: Int) {
  require are_bits_for(bits, labels, start), start >= 0, 0 <= count <= 64
  decreases count
  claim frequent_before(labels, start + count)
    == frequent_before(labels, start) + ones_below(bits, count)

  if count > 0 {
    ones_are_frequent(bits, labels, start, count - 1)
    one_more_bit(bits, count - 1)
  }
}

// The labels tell the frequent values apart, and give them their ids.
spec fn are_labels_of<Item: Key + Ordered>(
  labels: [u32],
  items: [Item],
  positions: [Size],
) -> Bool {
  labels.size == items.size
    and positions.size <= rare
    and is_ascending(items, positions)
    and every at, label in labels {
      (label == rare or label < positions.size)
        and every id, position in positions { (label == id) == (items[at] == items[position]) }
    }
}

spec fn count_in_blocks<Item: Key>(
  items: [Item],
  block_size: Int,
  first: Int,
  end: Int,
  value: Item,
) -> Int {
  (from, to) = (min(first * block_size, items.size), min(end * block_size, items.size))
  if 0 <= from <= to { items[from..to].count_of(value) } else { 0 }
}

spec fn never_fall(totals: [Size]) -> Bool {
  every j in 0..totals.size {
    every i in 0..j { totals[i] <= totals[j] }
  }
}

// No rare value is in a block more often than that block's limit.
spec fn are_limits_for<Item: Key>(
  totals: [Size],
  labels: [u32],
  items: [Item],
  block_size: Int,
) -> Bool {
  labels.size == items.size and every at, label in labels {
    label != rare or every block in 0..totals.size - 1 {
      count_in_blocks(items, block_size, block, block + 1, items[at])
        <= totals[block + 1] - totals[block]
    }
  }
}

proof fn limits_add_up<Item: Key>(
  totals: [Size],
  labels: [u32],
  items: [Item],
  block_size: Int,
  at: Int,
  first: Int,
  end: Int,
) {
  require are_limits_for(totals, labels, items, block_size), block_size > 0
  require 0 <= at < labels.size, labels[at] == rare, 0 <= first <= end < totals.size
  decreases end - first
  claim count_in_blocks(items, block_size, first, end, items[at]) <= totals[end] - totals[first]

  if first < end {
    limits_add_up(totals, labels, items, block_size, at, first, end - 1)
  }
}

proof fn limit_covers_span<Item: Key>(
  totals: [Size],
  labels: [u32],
  items: [Item],
  block_size: Int,
  at: Int,
  span: Span,
) {
  require are_limits_for(totals, labels, items, block_size), block_size > 0
  require 0 <= at < labels.size, labels[at] == rare, span.end <= items.size

  (first, end) = (span.start / block_size, span.end.ceil_div(block_size))
  claim if end < totals.size {
    0 <= first <= end
      and items[span.start..span.end].count_of(items[at]) <= totals[end] - totals[first]
  }

  if end < totals.size {
    limits_add_up(totals, labels, items, block_size, at, first, end)
  }
}

// The frequent items of a span are a slice of all the frequent items.
proof fn narrowing_keeps_frequent(labels: [u32], span: Span) {
  require span.end <= labels.size

  (start, end) = (frequent_before(labels, span.start), frequent_before(labels, span.end))
  claim 0 <= start <= end <= frequent_ids(labels).size
  claim frequent_ids(labels)[start..end] == frequent_ids(labels[span.start..span.end])

  (front, middle, back) = (labels[..span.start], labels[span.start..span.end], labels[span.end..])
  prove start == frequent_ids(front).size
  prove end == frequent_ids(front).size + frequent_ids(middle).size
}

proof fn ids_count_values<Item: Key + Ordered>(
  labels: [u32],
  items: [Item],
  positions: [Size],
  start: Int,
  end: Int,
  id: u32,
) {
  require are_labels_of(labels, items, positions),
    0 <= start <= end <= items.size,
    id < positions.size
  decreases end - start
  claim frequent_ids(labels[start..end]).count_of(id)
    == items[start..end].count_of(items[positions[id]])

  if start < end {
    ids_count_values(labels, items, positions, start, end - 1, id)
  }
}

proof fn sure_leader_leads<Item: Key + Ordered>(
  frequent: Frequent,
  items: [Item],
  span: Span,
  narrowed: Span,
  leading: Standing,
) {
  require frequent.describes(items), span.end <= items.size
  require narrowed.start == frequent_before(frequent.labels, span.start)
  require narrowed.end == frequent_before(frequent.labels, span.end)
  require is_leading_id(leading, frequent.numbering.ids, narrowed)
  require span.end.ceil_div(frequent.block_size) < frequent.rare_totals.size
  require span.start / frequent.block_size < frequent.rare_totals.size
  require leading.count > 0, leading.id < frequent.positions.size
  require leading.count
    > frequent.rare_totals[span.end.ceil_div(frequent.block_size)]
      - frequent.rare_totals[span.start / frequent.block_size]
  claim is_leader(
    Leader { position: frequent.positions[leading.id], count: leading.count },
    items,
    span,
  )

  (labels, positions) = (frequent.labels, frequent.positions)
  slice = items[span.start..span.end]
  ids = frequent_ids(labels[span.start..span.end])
  narrowing_keeps_frequent(labels, span)
  ids_count_values(labels, items, positions, span.start, span.end, u32(leading.id))
  prove every at in span.start..span.end {
    is_beaten(items[at], items[positions[leading.id]], leading.count, slice)
  } by {
    if labels[at] == rare {
      limit_covers_span(frequent.rare_totals, labels, items, frequent.block_size, at, span)
    } else {
      ids_count_values(labels, items, positions, span.start, span.end, labels[at])
    }
  }
}
