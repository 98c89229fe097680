// How ids rank in a window.

// An id fits in a u32, but is kept as wide as a count. A scan for a top compares the two in vector
// lanes, and is slower if their widths differ.
pub type Id = Size where it <= u32.max_value()

// An id, and how many times it's in the window.
pub data Standing { id: Id, count: Size }

// A higher count comes first, and then a smaller id.
pub fn beats(a: Standing, b: Standing) -> Bool {
  a.count > b.count or (a.count == b.count and a.id < b.id)
}

// The best comes first, and none is there twice.
pub spec fn are_ranked(standings: [Standing]) -> Bool {
  every j in 0..standings.size {
    every i in 0..j { beats(standings[i], standings[j]) }
  }
}
