test "a value that comes very often settles the long ranges, and leaves the short" {
  items = List.filled_by(640, at => if at % 3 == 0 { 7 } else { 1000 + at })
  frequent = try Frequent.of(items, 64)
  found = frequent.verdicts(items, [Span { start: 1, end: 640 }, Span { start: 3, end: 5 }])
  expect found[0] is :settled(leader) and items[leader.position] == 7 and leader.count == 213
  expect found[1] is :unsettled
}

test "nothing is picked out if no value is frequent, or if all are" {
  value_count = each(2, 640)
  expect Frequent.of(List.filled_by(640, at => at % value_count), 64) is none
}
