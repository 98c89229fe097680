import ./grouped { Grouped }
import ./ids { Numbering }

test "the grouped tally's leading id is that of the plain counts" (values: List<u8>) {
  numbering = Numbering.of(values.map(value => value % 20))
  var tally = Grouped(numbering), counts = List.filled(numbering.id_count, 0)
  for change in [1, -1] {
    for at, id in numbering.ids {
      if change == 1 { tally.add(id) } else { tally.remove(id) }
      counts[id] += change
      window = if change == 1 { numbering.ids[..at + 1] } else { numbering.ids[at + 1..] }
      expect tally.leading_id(window) == first_highest(counts)
    }
  }
}
