test "it's the same as inserting the items one at a time" (old_count: u8, picks: List<u8>) {
  places = picks.map(pick => Size(Int(pick) % (Int(old_count) + 1))).sorted()
  added = List.filled_by(places.size + each(0, 2), number => "new {number}")
  var items = List.filled_by(old_count, at => "old {at}"), expected = copy items
  for number, item in added {
    expected.insert((places.get(number) else old_count) + number, item)
  }

  insert_all(edit items, added, places)
  expect items == expected
}
