import ./helpers { ranges_from }
import ./range { check_ranges }

test "the grouped tally's leader is that of the plain counts" (values: List<u8>) {
  numbering = Numbering.of(values.map(value => value % 20))
  var tally = Tally(numbering), counts = List.filled(numbering.id_count, 0)
  for change in [1, -1] {
    for id in numbering.ids {
      if change == 1 { tally.add(id) } else { tally.remove(id) }
      counts[id] += change
      expect tally.leader() == leader_of(counts)
    }
  }
}

test "any number of legs gives each range its own answer" (picks: List<(u8, u8)>) {
  spans = check_ranges(ranges_from(picks, 30), 30)
  sizes = in_legs(
    30,
    spans,
    curve_order(spans),
    each(1, 3, 16),
    plan => plan.answer(
      [0; 30],
      nobody,
      (edit leader, _, _) => { leader.count += 1 },
      (edit leader, _, _) => { leader.count -= 1 },
      leader => leader,
    ),
  )

  expect sizes.map(leader => leader.count) == spans.map(span => span.size())
}
