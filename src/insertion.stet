// Inserts items at many places in a list, in time that doesn't grow with the number of places.

part proofs/insertion

// Each place is a number of old items to go after, and none is less than the one before.
pub spec fn are_places(places: [Size], old_count: Int) -> Bool {
  every j, place in places {
    place <= old_count and every i in 0..j { places[i] <= place }
  }
}

// Puts the first of the added items at these places, and the rest at the end, all in their order.
//
// Shifting the rest of the list is the quickest way to make room, but doing so for each place would
// move an old item many times. So items wait in a queue, which old ones pass through, until the
// next place is over halfway to the end. Each shift is then under half as long as the one before.
//
// It's internal so that an importer's release won't prove its `proved require` again.
internal fn insert_all<T>(edit items: List<T>, take added: List<T>, places: [Size]) {
  spec given = old items + old added
  spec old_count = old items.size

  proved require places.size <= added.size and are_places(places, items.size)
  claim never panics

  // A guard's proof only follows short claims, so the size has one of its own.
  claim items.size == given.size
  claim are_taken_from(items, given, sources_for(old_count, old added.size, places))

  var passed = places.first() else return items.append(added)
  unplaced = added.split_off(places.size)
  var waiting = Deque<T>(), at = passed
  waiting.reserve(added.size)
  for number, item in take added {
    // The list is right as far as `at`, the queue comes next, and then the old items that are left.
    invariant passed == places[max(number - 1, 0)] and 0 <= at <= items.size
    invariant (number == 0) == waiting.is_empty() and at + waiting.size == passed + number
    invariant identical(items[at..], (old items)[passed..])
    invariant are_taken_from(
      items[..at] + waiting.items(),
      given,
      sources_until(old_count, places[..number], passed),
    )

    gap = places[number] - passed
    if 2 * gap > items.size - at {
      count = waiting.size
      items.replace_range(at, at, replace(edit waiting, Deque()).into_list())
      at += count
    } else {
      pass_through(edit items[at..at + gap], edit waiting)
    }

    at += gap
    passed += gap
    waiting.push_back(item)
  }

  items.replace_range(at, at, waiting.into_list())
  items.append(unplaced)
}

// The items join the back of the queue, and as many from its front take their places.
inline fn pass_through<T>(edit items: [T], edit queue: Deque<T>) {
  proved require items.is_empty() or not queue.is_empty()
  claim never panics
  claim queue.size == old queue.size
  claim identical(items + queue.items(), old queue.items() + old items)

  for at, edit item in items {
    invariant queue.size == old queue.size
    invariant identical(items[..at] + queue.items(), old queue.items() + (old items)[..at])

    next = queue.pop_front() else panic("the queue is never empty")
    queue.push_back(replace(edit item, next))
  }
}
