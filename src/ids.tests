test "ids are in order of appearance, or of value, in batches of any size" (picks: List<u8>) {
  items = picks.map(pick => pick % 16)
  values = Set.of(items).keys()
  var numbering = Numbering.of(items, each(1, 3, 1000))
  expect numbering.id_count == values.size
  expect numbering.ids.map(id => values[id]) == items

  ascending = numbering.sort(items).map(position => items[position])
  expect ascending == values.sorted()
  expect numbering.ids.map(id => ascending[id]) == items
}
