// Numbers a list's values once, so that a window's many moves index a list and don't hash.

import parallel

// `ids` has the id of each item, which it shares with equal items. Ids count up from 0.
pub data Numbering { ids: List<u32>, id_count: Size }

// A Map has fewer than 2^32 entries, so no id is this large.
const unknown = u32.max_value()

// Ids are in order of first appearance.
//
// In a large Map each lookup waits for memory. So all cores look up a batch of items, and then one
// adds those that were missing.
pub fn Numbering.of<Item: Key + Copy>(items: [Item], batch_size: Size = 1 << 14) -> Numbering {
  require batch_size > 0

  var known = Map<Item, ()>(), ids = List.filled(items.size, unknown)
  var missing = List.filled(min(batch_size, items.size), 0)
  for start in 0..items.size by batch_size {
    end = min(start + batch_size, items.size)
    if start > 0 {
      ids[start..end].parallel_each((offset, edit id) => {
        id = u32(known.position(items[start + offset]) else unknown)
      })
    }

    var missing_count = 0
    for position in start..end {
      missing[missing_count] = position
      missing_count += Int(ids[position] == unknown)
    }

    for position in missing[..missing_count] {
      ids[position] = u32(known.position_or_insert(items[position], ()))
    }
  }

  Numbering { ids, id_count: known.size }
}

// Renumbers the ids so that a smaller value has a smaller one, and returns a position of each.
pub fn Numbering.sort<Item: Ordered>(edit self, items: [Item]) -> List<Size> {
  var positions = List<Size>.filled(@id_count, 0)
  for position, id in @ids { positions[id] = position }
  parallel.sort_with(edit positions, (a, b) => items[a] < items[b])

  var ranks = List.filled(@id_count, u32(0))
  for rank, position in positions { ranks[@ids[position]] = u32(rank) }
  for edit id in @ids { id = ranks[id] }
  positions
}
