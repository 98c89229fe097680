// Why the links count the different values.

part of distinct

// Each link is the position just past the last equal id before it, or 0 if there's none.
spec fn is_backward_link(ids: [u32], at: Int, link: Int) -> Bool {
  0 <= link <= at < ids.size
    and (link == 0 or ids[link - 1] == ids[at])
    and every between in link..at { ids[between] != ids[at] }
}

spec fn are_backward_links(ids: [u32], links: [u32]) -> Bool {
  links.size == ids.size and every at, link in links { is_backward_link(ids, at, link) }
}

// The link says how far from the end of the list the next equal id is, or 0 if there's none before
// `end`.
spec fn is_forward_link(ids: [u32], at: Int, link: Int, end: Int) -> Bool {
  next = if link == 0 { end } else { ids.size - link }
  0 <= at < next <= end <= ids.size
    and (link == 0 or (next < end and ids[next] == ids[at]))
    and every between in at + 1..next { ids[between] != ids[at] }
}

spec fn are_forward_links(ids: [u32], links: [u32]) -> Bool {
  links.size == ids.size and every at, link in links { is_forward_link(ids, at, link, ids.size) }
}

spec fn distinct_in(ids: [u32], start: Int, end: Int) -> Int {
  if 0 <= start <= end <= ids.size { distinct_count(ids[start..end]) } else { 0 }
}

proof fn back_adds(ids: [u32], links: [u32], start: Int, near: Int, far: Int) {
  require are_backward_links(ids, links), 0 <= start <= near <= far <= ids.size
  decreases far - near
  claim distinct_in(ids, start, far)
    == distinct_in(ids, start, near) + links[near..far].count(link => link <= start)

  if near < far { back_adds(ids, links, start, near, far - 1) }
}

proof fn front_adds(ids: [u32], links: [u32], far: Int, near: Int, end: Int) {
  require are_forward_links(ids, links), 0 <= far <= near <= end <= ids.size
  decreases near - far
  claim distinct_in(ids, far, end)
    == distinct_in(ids, near, end) + links[far..near].count(link => link <= ids.size - end)

  if far < near {
    front_adds(ids, links, far + 1, near, end)
    first_counts_if_new(ids[far..end])
  }
}

proof fn first_counts_if_new(ids: [u32]) {
  require ids.size > 0
  decreases ids.size
  claim distinct_count(ids) == distinct_count(ids[1..]) + Int(not ids[1..].has(ids[0]))

  if ids.size > 1 { first_counts_if_new(ids[..ids.size - 1]) }
}

spec fn change_on_step(ids: [u32], stops: [Span], step: Int) -> Int {
  require 0 <= step < stops.size

  (from, to) = (origin(stops, step), stops[step])
  distinct_in(ids, to.start, to.end) - distinct_in(ids, from.start, from.end)
}

proof fn used_counts_are_distinct(counts: [Size], ids: [u32]) {
  require counts.size <= u32.max_value(),
    every id: u32 { (counts.get(id) else 0) == ids.count_of(id) }
  decreases ids.size
  claim counts.count(count => count >= 1) == distinct_count(ids)

  if ids.last() is some(id) {
    earlier = ids[..ids.size - 1]
    used_counts_are_distinct(counts.with_item_at(id, Size(counts[id] - 1)), earlier)
  }
}

// The count that's claimed is the one that a Set would give.
pub proof fn count_is_that_of_a_set(items: [Int]) {
  claim distinct_count(items) == Set.of(items).size

  keys = Set.of(items).items().map(entry => entry.key)
  firsts = first_sightings(items)
  pigeonhole(keys, key => key, firsts)
  pigeonhole(firsts, key => key, keys)
}

spec fn first_sightings(items: [Int]) -> [Int] {
  claim result.size == distinct_count(items) and result.all_distinct(item => item)
  claim (every item in items { result.has(item) }) and every item in result { items.has(item) }

  last = items.last() else return []
  earlier = items[..items.size - 1]
  first_sightings(earlier) + if earlier.has(last) { [] } else { [last] }
}
