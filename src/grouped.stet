// A tally of many ids. A window moves far more often than it's read, so instead of a heap, this has
// moves that take constant time. It puts v ids in about sqrt(v) groups, and can tell each group's
// highest count without looking at its ids.

part proofs/grouped

import ./chunks { chunks_are_full, item_is_in_its_chunk }
import ./ids { Numbering }
import ./standing { Id, Standing }
import ./tally { Tally, is_tally_of }

// Consecutive ids form groups, and each group has a run of `levels`. The level at offset c in a run
// is the number of that group's ids that are in the window more than c times. So a run never rises,
// and the number of its levels that aren't 0 is the group's highest count.
pub type Grouped {
  pub readonly group_size: Size,
  levels: List<u32>,
  // Where each group's run starts, and then where the last one ends.
  run_starts: List<Size>,
  // For each id, the start of its group's run plus its count, which is the level that it raises
  // next.
  cursors: List<Size>,
}
  claim @group_size > 0 and @cursors.size <= u32.max_value() and are_runs(@run_starts, @levels.size)
  claim every id, cursor in @cursors {
    id / @group_size + 1 < @run_starts.size
      and @run_starts[id / @group_size] <= cursor <= @run_starts[id / @group_size + 1]
  }
  claim every at, level in @levels { level == ids_raising(@group_size, @run_starts, @cursors, at) }

// It's internal so that an importer's release won't prove its `proved require` again.
internal fn Grouped.new(numbering: Numbering) -> Grouped {
  proved require numbering.is_in_range()
  claim never panics
  claim is_tally_of(result, numbering.ids, 0, 0)

  var totals = List.filled(numbering.id_count, 0)
  for done, id in numbering.ids {
    invariant totals.size == numbering.id_count
    invariant every any_id: u32 {
      (totals.get(any_id) else 0) == numbering.ids[..done].count_of(any_id)
    }

    totals[id] += 1
  }

  // No id is in the window more often than in the list, so all the runs are no longer than the
  // list.
  group_size = totals.size.isqrt() + 1
  var levels = List<u32>(), run_starts: List<Size> = [0]
  groups = totals.chunks(group_size).list()
  proof chunks_are_full(totals, group_size)
  prove every id, total in totals {
    groups.get(id / group_size) is some(group) and group.has(total)
  } by {
    item_is_in_its_chunk(groups, totals, group_size, id)
  }

  for number, group in groups {
    invariant run_starts.size == number + 1 and are_runs(run_starts, levels.size)
    invariant every level in levels { level == 0 }
    invariant every id, total in totals {
      if id / group_size < number {
        total <= run_starts[id / group_size + 1] - run_starts[id / group_size]
      }
    }

    levels.grow_by(group.max() else panic("a chunk is never empty"), 0)
    run_starts.push(levels.size)
  }

  cursors = List.filled_by(totals.size, id => run_starts[id / group_size])
  Grouped { group_size, levels, run_starts, cursors }
}

pub Grouped is Tally {
  spec fn count(self, id: u32) -> Int { @count_at(id) }

  spec fn room(self, id: u32) -> Int {
    if id < @cursors.size {
      @run_starts[id / @group_size + 1] - @run_starts[id / @group_size]
    } else {
      0
    }
  }

  fn prefetch(self, id: u32) { @cursors.prefetch(id) }

  fn add(edit self, id: u32) {
    proof raising_one_more(@group_size, @run_starts, @cursors, id, @cursors[id] + 1)
    @levels[@cursors[id]] += 1
    @cursors[id] += 1
  }

  fn remove(edit self, id: u32) {
    proof raising_one_more(@group_size, @run_starts, @cursors, id, @cursors[id] - 1)
    @cursors[id] -= 1
    @levels[@cursors[id]] -= 1
  }
}

pub fn Grouped.id_count(self) -> Size { @cursors.size }

pub fn Grouped.group_count(self) -> Size { @cursors.size.ceil_div(@group_size) }

// An id, with how many times it's in the window.
internal inline fn Grouped.standing_of(self, id: Id) -> Standing {
  proved require id < @id_count()
  claim never panics
  claim result == @standing(id) and result.count == @count_at(id)

  @standing_in(id / @group_size, id)
}

// The same, for a caller that knows the id's group, and so can save a division.
internal inline fn Grouped.standing_in(self, group: Size, id: Id) -> Standing {
  proved require id < @id_count() and id / @group_size == group
  claim never panics
  claim result == @standing(id) and result.count == @count_at(id)

  Standing { id, count: @cursors[id] - @run_starts[group] }
}

inline fn Grouped.run_of(self, group: Size) -> [u32] {
  proved require group < @group_count()
  claim never panics
  claim every offset, level in result { (level > 0) == @has_more(group, offset) }
  claim not @has_more(group, result.size)

  run = @levels[@run_starts[group]..@run_starts[group + 1]]
  prove every offset, level in run { (level > 0) == @has_more(group, offset) } by {
    level_shows_counts(self, group, offset)
  }

  run
}

// Whether any of the group's ids has a higher count. It takes one look, and no search.
internal inline fn Grouped.exceeds(self, group: Size, count: Size) -> Bool {
  proved require group < @group_count()
  claim never panics
  claim result == @has_more(group, count)

  run = @run_of(group)
  count < run.size and run[count] > 0
}

internal fn Grouped.highest_count(self, group: Size) -> Size {
  proved require group < @group_count()
  claim never panics
  claim not @has_more(group, result)
  claim result == 0 or @has_count(group, result)

  @run_of(group).partition_point(level => level > 0)
}

// Returns the group's smallest id that has this count.
internal fn Grouped.first_with_count(self, group: Size, count: Size) -> Id {
  proved require group < @group_count() and @has_count(group, count)
  claim never panics
  claim result < @id_count() and result / @group_size == group and @count_at(result) == count
  claim every id in 0..result { id / @group_size != group or @count_at(id) != count }

  first_id = group * @group_size
  offset = @cursors[first_id..].find(Size(@run_starts[group] + count))
    else panic("no id in the group has that count")
  first_id + offset
}
