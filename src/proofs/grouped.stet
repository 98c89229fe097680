// Why a group's levels show its highest count.

part of grouped

spec fn are_runs(starts: [Size], level_count: Int) -> Bool {
  starts.last() == level_count and every j in 0..starts.size {
    every i in 0..j { starts[i] <= starts[j] }
  }
}

spec fn run_start(group_size: Int, starts: [Size], id: Int) -> Int {
  if group_size > 0 { starts.get(id / group_size) else 0 } else { 0 }
}

spec fn is_raising(group_size: Int, starts: [Size], cursors: [Int], id: Int, at: Int) -> Bool {
  run_start(group_size, starts, id) <= at < (cursors.get(id) else 0)
}

// How many ids have raised the level at `at`.
spec fn ids_raising(group_size: Int, starts: [Size], cursors: [Int], at: Int) -> Int {
  range_list(0, cursors.size).count(id => is_raising(group_size, starts, cursors, id, at))
}

proof fn raising_one_more(group_size: Int, starts: [Size], cursors: [Int], id: Int, cursor: Int) {
  require 0 <= id < cursors.size

  moved = cursors.with_item_at(id, cursor)
  claim every at: Int {
    ids_raising(group_size, starts, moved, at) - Int(is_raising(group_size, starts, moved, id, at))
      == ids_raising(group_size, starts, cursors, at)
        - Int(is_raising(group_size, starts, cursors, id, at))
  } by {
    count_differs_at(
      range_list(0, cursors.size),
      id,
      other => is_raising(group_size, starts, moved, other, at),
      other => is_raising(group_size, starts, cursors, other, at),
    )
  }
}

internal spec fn Grouped.count_at(self, id: Int) -> Int {
  cursor = @cursors.get(id) else return 0
  cursor - run_start(@group_size, @run_starts, id)
}

internal spec fn Grouped.has_count(self, group: Int, count: Int) -> Bool {
  any id in 0..@cursors.size { id / @group_size == group and @count_at(id) == count }
}

internal spec fn Grouped.has_more(self, group: Int, count: Int) -> Bool {
  any id in 0..@cursors.size { id / @group_size == group and @count_at(id) > count }
}

proof fn level_shows_counts(tally: Grouped, group: Int, offset: Int) {
  require 0 <= group < tally.run_starts.size - 1
  require 0 <= offset < tally.run_starts[group + 1] - tally.run_starts[group]

  at = tally.run_starts[group] + offset
  claim (tally.levels[at] > 0) == tally.has_more(group, offset)

  prove every id in 0..tally.cursors.size {
    is_raising(tally.group_size, tally.run_starts, tally.cursors, id, at)
      == (id / tally.group_size == group and tally.count_at(id) > offset)
  }
}

// An id with its count.
internal spec fn Grouped.standing(self, id: Int) -> Standing {
  Standing { id: Id.of(id) else 0, count: Size.of(@count_at(id)) else 0 }
}
