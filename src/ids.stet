// Numbers a list's values once, so that a window's many moves index a list and don't hash.

// `ids` has the id of each item, which it shares with equal items. Ids count up from 0, and
// `first_positions[id]` is where that value first appears.
pub data Numbering { ids: List<u32>, first_positions: List<Size> }

pub fn Numbering.of<Item: Key + Copy>(items: [Item]) -> Numbering {
  var known = Map<Item, u32>(), ids = List<u32>(), first_positions = List<Size>()
  for position, item in items {
    // A Map has fewer than 2^32 entries, so an id fits.
    id = known.get_or_insert(item, u32(known.size))
    if id == first_positions.size { first_positions.push(position) }
    ids.push(id)
  }

  Numbering { ids, first_positions }
}

// Like `of`, but a smaller value gets a smaller id.
pub fn Numbering.ascending<Item: Key + Ordered + Copy>(items: [Item]) -> Numbering {
  unsorted = Numbering.of(items)
  var first_positions = copy unsorted.first_positions
  first_positions.sort_with((a, b) => items[a] < items[b])

  var ranks = List.filled(first_positions.size, u32(0))
  for rank, position in first_positions { ranks[unsorted.ids[position]] = u32(rank) }
  Numbering { ids: unsorted.ids.map(id => ranks[id]), first_positions }
}
