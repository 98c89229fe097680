// Numbers a list's values once, so that a window's many moves index a list and don't hash.

import parallel

// `ids` has the id of each item, which it shares with equal items. Ids count up from 0.
pub data Numbering { ids: List<u32>, id_count: Size } where id_count <= u32.max_value()

pub spec fn Numbering.is_in_range(self) -> Bool {
  every id in @ids { id < @id_count }
}

// Two items have the same id just if they're equal.
pub spec fn Numbering.matches<Item: Key>(self, items: [Item]) -> Bool {
  @ids.size == items.size and @is_in_range() and every i in 0..items.size {
    every j in 0..items.size { (@ids[i] == @ids[j]) == (items[i] == items[j]) }
  }
}

spec fn Numbering.uses_every_id(self) -> Bool {
  every id in 0..@id_count {
    any used in @ids { used == id }
  }
}

// A Map has fewer than 2^32 entries, so no id is this large.
const unknown = u32.max_value()

// Ids are in order of first appearance.
//
// In a large Map each lookup waits for memory. So all cores look up a batch of items, and then one
// adds those that were missing.
pub fn Numbering.of<Item: Key + Copy>(items: [Item], batch_size: Size = 1 << 14) -> Numbering {
  require batch_size > 0
  claim never panics
  claim result.matches(items) and result.uses_every_id()

  var known = Map<Item, ()>(), ids = List.filled(items.size, unknown)
  var missing = List.filled(min(batch_size, items.size), 0)
  for start in 0..items.size by batch_size {
    invariant ids.size == items.size and is_numbered(known, items, ids)
    invariant every at, id in ids { (id == unknown) == (at >= start) }

    end = min(start + batch_size, items.size)
    if start > 0 {
      ids[start..end].parallel_each((offset, edit id) => {
        id = u32(known.position(items[start + offset]) else unknown)
      })
    }

    var missing_count = 0
    for position in start..end {
      invariant every at in missing[..missing_count] { start <= at < position }
      invariant every at in start..position {
        ids[at] != unknown or missing[..missing_count].has(at)
      }

      missing[missing_count] = position
      missing_count += Int(ids[position] == unknown)
    }

    for done, position in missing[..missing_count] {
      invariant every at, id in ids {
        if at < end { id != unknown or missing[done..missing_count].has(at) } else { id == unknown }
      }

      ids[position] = u32(known.position_or_insert(items[position], ()))
    }
  }

  Numbering { ids, id_count: known.size }
}

// Each id that's known is its item's place in the Map, and each place has such an item.
spec fn is_numbered<Item: Key>(known: Map<Item, ()>, items: [Item], ids: [u32]) -> Bool {
  ids.size == items.size
    and (every at, id in ids { id == unknown or known.position(items[at]) == Int(id) })
    and every id in 0..known.size {
      any used in ids { used == id }
    }
}

// Renumbers the ids so that a smaller value has a smaller one, and returns a position of each.
//
// It's internal so that an importer's release won't prove its `proved require` again.
internal fn Numbering.sort<Item: Key + Ordered>(edit self, items: [Item]) -> List<Size> {
  proved require @matches(items) and @uses_every_id()
  claim never panics
  claim @ids.size == items.size and @id_count == old @id_count and result.size == @id_count
  claim every at, id in @ids {
    result.get(id) is some(position) and items.get(position) == items[at]
  }

  claim is_ascending(items, result)

  var positions = List<Size>.filled(@id_count, 0)
  for position, id in @ids {
    invariant every seen in @ids[..position] { @ids.get(positions[seen]) == seen }

    positions[id] = position
  }

  spec by_id = positions
  prove every id, position in by_id { @ids.get(position) is some(found) and found == id }

  // The sort doesn't claim to compare only its list's items, so the test has to take any position.
  parallel.sort_with(edit positions, (a, b) => {
    items.get(a) is some(first) and items.get(b) is some(second) and first < second
  })

  var ranks = List.filled(@id_count, u32(0))
  for rank, position in positions {
    invariant every done in 0..rank { ranks[@ids[positions[done]]] == done }

    ranks[@ids[position]] = u32(rank)
  }

  for edit id in @ids { id = ranks[id] }
  positions
}

// The items at these positions are all different, and the smallest comes first.
pub spec fn is_ascending<Item: Ordered>(items: [Item], positions: [Size]) -> Bool {
  (every position in positions { position < items.size }) and every j in 0..positions.size {
    every i in 0..j { items[positions[i]] < items[positions[j]] }
  }
}
