test "a range may be empty, even at the end of the list" {
  expect check_ranges([Range(0, 3), Range(3, 3)], 3).map(span => span.size()) == [3, 0]
  expect check_ranges([Range(0, 0)], 0).size == 1
}

test "the first range that isn't a slice is named" {
  range = each(
    Range(2, 1),
    Range(-1, 2),
    Range(0, 4),
    Range(4, 4),
    Range(Int.min_value(), Int.max_value()),
  )
  expect check_ranges([Range(0, 3), range, Range(9, 9)], 3) fails BadRange { index: 1, .. }
}

expect "{BadRange { index: 1, range: Range(2, 9), item_count: 3 }}"
  == "range 1 is 2..9, which isn't a slice of 0..3"
