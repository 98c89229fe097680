// What the search for leaders keeps track of, and why the leading id is the most common value.

part of common

// Each leader that has been found is right, and each other range is empty or is still to be
// settled.
spec fn are_right_so_far<Item: Key + Ordered>(
  leaders: [Leader?],
  items: [Item],
  spans: [Span],
  unsettled: [Size],
) -> Bool {
  leaders.size == spans.size
    and (every index in unsettled { index < spans.size and spans[index].size() > 0 })
    and every i, found in leaders {
      if found is some(leader) {
        is_leader(leader, items, spans[i])
      } else {
        spans[i].size() == 0 or unsettled.has(i)
      }
    }
}

spec fn are_settled(leaders: [Leader?], indexes: [Size]) -> Bool {
  every index in indexes { index < leaders.size and leaders[index] is not none }
}

spec fn are_by_start(spans: [Span], indexes: [Size]) -> Bool {
  (every index in indexes { index < spans.size }) and every j in 0..indexes.size {
    every i in 0..j { spans[indexes[i]].start <= spans[indexes[j]].start }
  }
}

spec fn Cluster.covers(self, spans: [Span]) -> Bool {
  every index in @members { index < spans.size and @span.contains(spans[index]) }
}

// It's 0 or the end of a range, and so is never past the end of the list.
spec fn is_an_end(position: Int, spans: [Span]) -> Bool {
  position == 0 or any span in spans { span.end == position }
}

// `positions` has a position of each id's value, and a smaller id has a smaller value.
internal spec fn are_ranks_of<Item: Key + Ordered>(
  ids: [u32],
  items: [Item],
  positions: [Size],
) -> Bool {
  ids.size == items.size
    and is_ascending(items, positions)
    and every at, id in ids { id < positions.size and items[positions[id]] == items[at] }
}

internal proof fn id_counts_its_value<Item: Key + Ordered>(
  ids: [u32],
  items: [Item],
  positions: [Size],
  start: Int,
  end: Int,
  id: u32,
) {
  require are_ranks_of(ids, items, positions), 0 <= start <= end <= items.size, id < positions.size
  decreases end - start
  claim ids[start..end].count_of(id) == items[start..end].count_of(items[positions[id]])

  if start < end {
    id_counts_its_value(ids, items, positions, start, end - 1, id)
  }
}

proof fn leading_id_leads<Item: Key + Ordered>(
  ids: [u32],
  items: [Item],
  positions: [Size],
  span: Span,
  leading: Standing,
) {
  require are_ranks_of(ids, items, positions), is_leading_id(leading, ids, span), span.size() > 0
  claim leading.id < positions.size
    and span.end <= items.size
    and is_most_common(items[positions[leading.id]], leading.count, items[span.start..span.end])

  // Its definition is opaque, and this is what the proof rests on.
  unfold is_leading_id(leading, ids, span)
  prove ids[span.start..span.end].count_of(ids[span.start]) > 0
  id_counts_its_value(ids, items, positions, span.start, span.end, u32(leading.id))
  prove every at in span.start..span.end {
    is_beaten(items[at], items[positions[leading.id]], leading.count, items[span.start..span.end])
  } by {
    id_counts_its_value(ids, items, positions, span.start, span.end, ids[at])
  }
}
