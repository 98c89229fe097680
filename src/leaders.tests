import ./helpers { ranges_from }
import ./range { check_ranges }

test "the grouped tally's leader is that of the plain counts" (values: List<u8>) {
  numbering = Numbering.of(values.map(value => value % 20))
  var tally = Grouped(numbering), counts = List.filled(numbering.id_count, 0)
  for change in [1, -1] {
    for at, id in numbering.ids {
      if change == 1 { tally.add(id) } else { tally.remove(id) }
      counts[id] += change
      window = if change == 1 { numbering.ids[..at + 1] } else { numbering.ids[at + 1..] }
      expect tally.leader(window) == leader_of(counts)
    }
  }
}

test "any number of legs gives each range its own answer" (picks: List<(u8, u8)>) {
  numbering = Numbering.of(List.filled_by(30, at => at * at % 7))
  ids = numbering.ids
  spans = check_ranges(ranges_from(picks, 30), 30)
  expected = spans.map(span => {
    leader_of(
      List.filled_by(numbering.id_count, id => ids[span.start..span.end].count(seen => seen == id))
    )
  })

  (order, leg_count) = (curve_order(spans), each(1, 3, 16))
  flat = Flat { counts: List.filled(numbering.id_count, 0) }
  expect in_legs(ids, spans, order, leg_count, flat) == expected
  expect in_legs(ids, spans, order, leg_count, Grouped(numbering)) == expected
}
