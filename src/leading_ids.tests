import ./helpers { ranges_from }
import ./range { check_ranges }

test "any number of legs gives each range its own answer" (picks: List<(u8, u8)>) {
  numbering = Numbering.of(List.filled_by(30, at => at * at % 7))
  ids = numbering.ids
  spans = check_ranges(ranges_from(picks, 30), 30)
  expected = spans.map(span => {
    slice = ids[span.start..span.end]
    all = List.filled_by(numbering.id_count, id => {
      Standing { id, count: slice.count(seen => seen == id) }
    })

    all.min_by(standing => (-standing.count, standing.id)) else panic("there are ids")
  })

  (order, leg_count) = (curve_order(spans), each(1, 3, 16))
  flat = Flat(numbering.id_count)
  expect by_tally(ids, spans, order, leg_count, flat) == expected
  expect by_tally(ids, spans, order, leg_count, Grouped(numbering)) == expected
}
