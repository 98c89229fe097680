// What it means for a value to be the most common in a slice.

import ./range { Span }

// A range's most common value, given by one of its positions in the whole list.
pub data Leader { position: Size, count: Size }

// The value is in the slice `count` times. No other is there more often, or as often and smaller.
pub spec fn is_most_common<Item: Key + Ordered>(value: Item, count: Int, slice: [Item]) -> Bool {
  count > 0
    and slice.count_of(value) == count
    and every other in slice { is_beaten(other, value, count, slice) }
}

pub spec fn is_beaten<Item: Key + Ordered>(
  other: Item,
  value: Item,
  count: Int,
  slice: [Item],
) -> Bool {
  slice.count_of(other) < count or (slice.count_of(other) == count and value <= other)
}

pub spec fn is_leader<Item: Key + Ordered>(leader: Leader, items: [Item], span: Span) -> Bool {
  span.end <= items.size
    and leader.position < items.size
    and is_most_common(items[leader.position], leader.count, items[span.start..span.end])
}
