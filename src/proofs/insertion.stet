// Where each item comes from after an insertion. A source is a position in the old items followed
// by the added ones.

part of insertion

pub spec fn are_taken_from<T: Exact>(items: [T], given: [T], sources: [Int]) -> Bool {
  items.size == sources.size and every at, source in sources {
    0 <= source < given.size and identical(items[at], given[source])
  }
}

pub spec fn sources_for(old_count: Int, added_count: Int, places: [Size]) -> [Int] {
  sources_until(old_count, places, old_count)
    + range_list(old_count + places.size, old_count + added_count)
}

// The sources of the first `end` old items, with the added ones among them.
spec fn sources_until(old_count: Int, places: [Size], end: Int) -> [Int] {
  decreases places.size

  last = places.last() else return range_list(0, end)
  sources_until(old_count, places[..places.size - 1], last)
    + [old_count + places.size - 1]
    + range_list(last, end)
}

// Old items keep their order, as do added ones, and an added one goes at its place among the old.
pub spec fn goes_before(a: Int, b: Int, old_count: Int, places: [Size]) -> Bool {
  if (a < old_count) == (b < old_count) { return a < b }
  if a < old_count {
    a < (places.get(b - old_count) else old_count)
  } else {
    (places.get(a - old_count) else old_count) <= b
  }
}

pub spec fn are_merged(sources: [Int], old_count: Int, places: [Size]) -> Bool {
  every j, later in sources {
    every i in 0..j { goes_before(sources[i], later, old_count, places) }
  }
}

pub proof fn each_goes_in_once(old_count: Int, added_count: Int, places: [Size]) {
  require 0 <= old_count <= Size.largest(), places.size <= added_count <= Size.largest()
  require are_places(places, old_count)

  sources = sources_for(old_count, added_count, places)
  claim are_merged(sources, old_count, places)
  claim every source in sources { 0 <= source < old_count + added_count }
  claim every source in 0..old_count + added_count { sources.count_of(source) == 1 }

  each_in_range(old_count + places.size, old_count + added_count)
  each_so_far(old_count, places, places.size, old_count)
}

proof fn each_so_far(old_count: Int, places: [Size], count: Int, end: Int) {
  require 0 <= count <= places.size, 0 <= end <= old_count, are_places(places, old_count)
  require count == 0 or places[count - 1] <= end, count == places.size or end <= places[count]
  decreases count

  sources = sources_until(old_count, places[..count], end)
  claim every source in sources { 0 <= source < end or old_count <= source < old_count + count }
  claim are_merged(sources, old_count, places)
  claim every source: Int {
    sources.count_of(source) == Int(0 <= source < end or old_count <= source < old_count + count)
  }

  last = places.get(count - 1) else 0
  each_in_range(last, end)
  if count > 0 { each_so_far(old_count, places, count - 1, last) }
}

proof fn each_in_range(start: Int, end: Int) {
  claim every source: Int {
    range_list(start, end).count_of(source) == Int(start <= source < end)
  }
}
