test "it keeps the best, in order and once each" (offered: List<u8>) {
  top_size = each(0, 1, 2, 5, Int.max_value())
  candidates = offered.map(id => Leader { index: id % 16, count: id % 16 * 7 % 4 })
  var shortlist = Shortlist(top_size)
  for candidate in candidates { shortlist.offer(candidate) }

  counted = Set.of(candidates).keys().filter(leader => leader.count > 0)
  ranked = counted.sorted_by(leader => (-leader.count, leader.index))
  expect shortlist.finish() == ranked.first_items(min(top_size, ranked.size))
}
