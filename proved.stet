// This file is only here for its proofs, and the package's users can't import it.
//
// A function that takes closures is proved for those that the package passes it. Nothing calls
// these, so they stand for a user who may pass any functions, including ones that fail.

import ./mo { BadRange, Range }

pub fn answer_with_any_functions<E>(
  items: [Int],
  ranges: [Range],
  empty: Int,
  add: fn(edit Int, Int) fails E,
  remove: fn(edit Int, Int) fails E,
  read: fn(Int) -> Int fails E,
) -> List<Int> fails BadRange | E {
  claim if succeeds { result.size == ranges.size }

  mo.answer(items, ranges, empty, add, remove, read)
}

pub fn grow_with_any_functions<E>(
  items: [Int],
  ranges: [Range],
  empty: Int,
  add: fn(edit Int, Int) fails E,
  read: fn(Int) -> Int fails E,
) -> List<Int> fails BadRange | E {
  claim if succeeds { result.size == ranges.size }

  mo.answer_growing(items, ranges, empty, add, read)
}
