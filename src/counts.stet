// A tally that knows how many ids are in the window often enough.

import ./tally { Tally }

pub type MinCount = Int where it >= 1

// How often each id is in the window, and the `total` of ids that are there `min_count` times or
// more.
pub type Counts {
  pub readonly by_id: List<Size>,
  pub readonly min_count: MinCount,
  pub readonly total: Int,
}
  claim @by_id.size <= u32.max_value() and @total == @by_id.count(count => count >= @min_count)

// It's internal so that an importer's release won't prove its `proved require` again.
internal fn Counts.new(id_count: Size, min_count: MinCount) -> Counts {
  proved require id_count <= u32.max_value()

  Counts { by_id: List.filled(id_count, 0), min_count, total: 0 }
}

pub Counts is Tally {
  spec fn count(self, id: u32) -> Int { @by_id.get(id) else 0 }

  spec fn room(self, id: u32) -> Int {
    if id < @by_id.size { Size.largest() } else { 0 }
  }

  fn prefetch(self, id: u32) { @by_id.prefetch(id) }

  fn add(edit self, id: u32) {
    @by_id[id] += 1
    @total += Int(@by_id[id] == @min_count)
  }

  fn remove(edit self, id: u32) {
    @total -= Int(@by_id[id] == @min_count)
    @by_id[id] -= 1
  }
}
