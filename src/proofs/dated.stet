// Why sorting the new rows, and then merging them with the old, keeps each row once.

part of dated

// The sources of a list, once `count` items that don't move are put before it.
spec fn sources_after(count: Int, sources: [Int]) -> [Int] {
  range_list(0, count) + sources.map(source => count + source)
}

proof fn gathered_after<T: Exact>(front: [T], items: [T], given: [T], sources: [Int]) {
  require is_gathered(items, given, sources)
  claim is_gathered(front + items, front + given, sources_after(front.size, sources))

  prove every place in 0..front.size + items.size {
    sources.map(source => front.size + source).count_of(place)
      == sources.count_of(place - front.size)
  }

  prove every place in 0..front.size + items.size {
    sources_after(front.size, sources).count_of(place) == 1
  }
}

proof fn gathered_twice<T: Exact>(last: [T], middle: [T], first: [T], outer: [Int], inner: [Int]) {
  require is_gathered(last, middle, outer), is_gathered(middle, first, inner)
  claim is_gathered(last, first, outer.map(source => inner[source]))

  prove every source in 0..inner.size { range_list(0, inner.size).count_of(source) == 1 }
  prove is_permutation(outer, range_list(0, inner.size))
  prove range_list(0, inner.size).map(source => inner[source]) == inner
}
