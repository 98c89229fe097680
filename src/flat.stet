// A tally of few ids, which is just their counts. A read looks at them all.

import ./leading { Leading, all_tied_at_zero }
import ./standing { Standing }
import ./tally { Tally }

pub type Flat { counts: List<Int> }
  claim @counts.size <= u32.max_value() and every count in @counts { count >= 0 }

// It's internal so that an importer's release won't prove its `proved require` again.
internal fn Flat.new(id_count: Size) -> Flat {
  proved require id_count <= u32.max_value()

  Flat { counts: List.filled(id_count, 0) }
}

pub Flat is Tally {
  spec fn count(self, id: u32) -> Int { @counts.get(id) else 0 }

  spec fn room(self, id: u32) -> Int {
    if id < @counts.size { Size.largest() } else { 0 }
  }

  fn add(edit self, id: u32) { @counts[id] += 1 }
  fn remove(edit self, id: u32) { @counts[id] -= 1 }
}

pub Flat is Leading {
  fn leading_id(self, _window: [u32]) -> Standing { first_highest(@counts) }
}

simd fn first_highest(counts: [Int]) -> Standing {
  proved require counts.size <= u32.max_value() and every count in counts { count >= 0 }
  claim result == all_tied_at_zero or result.id < counts.size
  claim result.count == (counts.get(result.id) else 0)
  claim every id, count in counts {
    count < result.count or (count == result.count and result.id <= id)
  }

  var count = 0
  for done, each_count in counts {
    invariant count >= 0 and (counts[..done].has(count) or (done == 0 and count == 0))

    count = max(count, each_count)
  }

  id = counts.find(count) else return all_tied_at_zero
  Standing { id, count }
}
