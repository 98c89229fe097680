import ./helpers { ranges_from, slices_of }
import ./range { check_ranges }

test "the links and the tally both count what a set would" (
  values: List<u8>,
  picks: List<(u8, u8)>,
) {
  items = values.map(value => Int(value % 12))
  ranges = ranges_from(picks, items.size)
  spans = check_ranges(ranges, items.size)
  expected = slices_of(items, ranges).map(slice => Set.of(slice).size)
  expect by_links(Numbering.of(items), spans) == expected
  expect by_tally(Numbering.of(items), spans) == expected
}
