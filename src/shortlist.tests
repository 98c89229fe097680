test "it keeps the best, in order and once each" (offered: List<u8>) {
  top_size = each(0, 1, 2, 5, Int.max_value())
  candidates = offered.map(id => Standing { id: id % 16, count: id % 16 * 7 % 4 })
  var shortlist = Shortlist(top_size)
  for candidate in candidates { shortlist.offer(candidate) }

  counted = Set.of(candidates).keys().filter(standing => standing.count > 0)
  ranked = counted.sorted_by(standing => (-standing.count, standing.id))
  expect shortlist.finish() == ranked.first_items(min(top_size, ranked.size))
}
