// A tally of many ids, whose moves take constant time, and whose leaders are found among about
// sqrt(v) groups of v ids, or among a short window's own ids.

part proofs/grouped

import ./chunks { chunks_are_full, item_is_in_its_chunk }
import ./ids { Numbering }
import ./leaders { Leading, all_tied_at_zero }
import ./shortlist { Shortlist, TopSize }
import ./standing { Standing, are_ranked }
import ./tally { Tally, is_tally_of }

// Sorting a window takes about as long, for each of its ids, as looking at this many counts.
const looks_per_sorted_id = 32

// For a top that's no longer than this, a shortlist is quicker than sorting any window.
const longest_short_top = 10

// Consecutive ids form groups, and each group has a run of `levels`. The level at offset c in a run
// is the number of that group's ids that are in the window more than c times. So a run never rises,
// and the number of its levels that aren't 0 is the group's highest count.
pub type Grouped {
  group_size: Size,
  levels: List<u32>,
  // Where each group's run starts, and then where the last one ends.
  run_starts: List<Size>,
  // For each id, the start of its group's run plus its count, which is the level that it raises
  // next.
  cursors: List<Size>,
}
  claim @group_size > 0 and @cursors.size <= u32.max_value() and are_runs(@run_starts, @levels.size)
  claim every id, cursor in @cursors {
    id / @group_size + 1 < @run_starts.size
      and @run_starts[id / @group_size] <= cursor <= @run_starts[id / @group_size + 1]
  }
  claim every at, level in @levels { level == ids_raising(@group_size, @run_starts, @cursors, at) }

internal fn Grouped.new(numbering: Numbering) -> Grouped {
  proved require numbering.is_in_range()
  claim never panics
  claim is_tally_of(result, numbering.ids, 0, 0)

  var totals = List.filled(numbering.id_count, 0)
  for done, id in numbering.ids {
    invariant totals.size == numbering.id_count
    invariant every any_id: u32 {
      (totals.get(any_id) else 0) == numbering.ids[..done].count_of(any_id)
    }

    totals[id] += 1
  }

  // No id is in the window more often than in the list, so all the runs are no longer than the
  // list.
  group_size = totals.size.isqrt() + 1
  var levels = List<u32>(), run_starts: List<Size> = [0]
  groups = totals.chunks(group_size).list()
  proof chunks_are_full(totals, group_size)
  prove every id, total in totals {
    groups.get(id / group_size) is some(group) and group.has(total)
  } by {
    item_is_in_its_chunk(groups, totals, group_size, id)
  }

  for number, group in groups {
    invariant run_starts.size == number + 1 and are_runs(run_starts, levels.size)
    invariant every level in levels { level == 0 }
    invariant every id, total in totals {
      if id / group_size < number {
        total <= run_starts[id / group_size + 1] - run_starts[id / group_size]
      }
    }

    levels.grow_by(group.max() else panic("a chunk is never empty"), 0)
    run_starts.push(levels.size)
  }

  cursors = List.filled_by(totals.size, id => run_starts[id / group_size])
  Grouped { group_size, levels, run_starts, cursors }
}

pub Grouped is Tally {
  spec fn count(self, id: u32) -> Int { @count_at(id) }

  spec fn room(self, id: u32) -> Int {
    if id < @cursors.size {
      @run_starts[id / @group_size + 1] - @run_starts[id / @group_size]
    } else {
      0
    }
  }

  fn prefetch(self, id: u32) { @cursors.prefetch(id) }

  fn add(edit self, id: u32) {
    proof raising_one_more(@group_size, @run_starts, @cursors, id, @cursors[id] + 1)
    @levels[@cursors[id]] += 1
    @cursors[id] += 1
  }

  fn remove(edit self, id: u32) {
    proof raising_one_more(@group_size, @run_starts, @cursors, id, @cursors[id] - 1)
    @cursors[id] -= 1
    @levels[@cursors[id]] -= 1
  }
}

pub Grouped is Leading {
  fn leader(self, window: [u32]) -> Standing {
    if window.size < @group_size { @leader_among(window) } else { @leader_by_groups() }
  }
}

fn Grouped.leader_among(self, window: [u32]) -> Standing {
  proved require every id: u32 { @count_at(id) == window.count_of(id) }
  claim never panics
  claim @is_led_by(result)

  var leader = all_tied_at_zero
  for done, id in window {
    invariant if done == 0 {
      leader == all_tied_at_zero
    } else {
      leader.count == @count_at(leader.id) and leader.count > 0
    }

    invariant every seen in window[..done] { @is_behind(seen, leader) }

    count = @cursors[id] - @run_starts[id / @group_size]
    if count > leader.count or (count == leader.count and id < leader.id) {
      leader = Standing { id, count }
    }
  }

  leader
}

fn Grouped.leader_by_groups(self) -> Standing {
  claim never panics
  claim @is_led_by(result)

  var count: Size = 0, leading_group = 0
  for group in 0..@run_starts.size - 1 {
    invariant count == 0 or (0 <= leading_group < group and @has_count(leading_group, count))
    invariant every id in 0..@cursors.size {
      if id / @group_size < group {
        @count_at(id) <= count
          and (count == 0 or id / @group_size >= leading_group or @count_at(id) < count)
      }
    }

    run = @levels[@run_starts[group]..@run_starts[group + 1]]
    prove every offset, level in run { (level > 0) == @has_more(group, offset) } by {
      level_shows_counts(self, group, offset)
    }

    if count < run.size and run[count] > 0 {
      count = run.partition_point(level => level > 0)
      leading_group = group
      prove @has_more(group, count - 1) and not @has_more(group, count)
    }
  }

  if count == 0 { return all_tied_at_zero }
  first_id = leading_group * @group_size
  offset = @cursors[first_id..].find(@run_starts[leading_group] + count)
    else panic("no id has its group's highest count")
  Standing { id: u32(first_id + offset), count }
}

// Each id in `top` has its true count, and one that's left out is beaten by a full list.
pub spec fn are_top_ids(top: [Standing], window: [u32], top_size: Int) -> Bool {
  top.size <= top_size
    and are_ranked(top)
    and (every leader in top {
      leader.count > 0 and leader.count == window.count_of(leader.id)
    })
    and every id in window {
      (any leader in top { leader.id == id })
        or (top.size == top_size and every leader in top {
          leader.count > window.count_of(id)
            or (leader.count == window.count_of(id) and leader.id < id)
        })
    }
}

// Returns the ids with the highest counts, in order. Ties go to the smallest.
internal fn Grouped.top(self, window: [u32], top_size: TopSize) -> List<Standing> {
  proved require every id: u32 { @count(id) == window.count_of(id) }
  claim never panics
  claim are_top_ids(result, window, top_size)

  // Each id of a top may take a look at every count in its group.
  looks = min(i128(top_size) * @group_size, @cursors.size)
  if top_size > longest_short_top and window.size < looks / looks_per_sorted_id {
    return @top_by_sorting(window, top_size)
  }

  var shortlist = Shortlist(top_size)
  if window.size < @group_size {
    @offer_among(edit shortlist, window)
  } else {
    @offer_by_groups(edit shortlist)
  }

  shortlist.finish()
}

fn Grouped.top_by_sorting(self, window: [u32], top_size: TopSize) -> List<Standing> {
  proved require every id: u32 { @count(id) == window.count_of(id) }
  claim never panics
  claim are_top_ids(result, window, top_size)

  var ids = window.sorted()
  ids.dedup()
  var ranked = ids.map(id => Standing { id, count: @cursors[id] - @run_starts[id / @group_size] })
  spec by_id = ranked
  prove every j, later in by_id {
    every i in 0..j { by_id[i].id < later.id }
  }

  prove every id in window { by_id.has(@standing(id)) }
  ranked.sort_by_int(leader => -leader.count)
  prove are_ranked(ranked)
  prove every id in window { ranked.has(@standing(id)) }
  prove every leader in ranked { leader.count > 0 and @are_true([leader]) }
  copy ranked.first_items(top_size)
}

fn Grouped.offer_among(self, edit shortlist: Shortlist, window: [u32]) {
  proved require @are_true(shortlist.candidates) and every id in window { id < @cursors.size }
  claim never panics
  claim shortlist.top_size == old shortlist.top_size and @are_true(shortlist.candidates)
  claim every id in window { shortlist.has_seen(@standing(id)) }

  for id in window {
    shortlist.offer(Standing { id, count: @cursors[id] - @run_starts[id / @group_size] })
  }
}

// Taking the best groups first raises the shortlist's bar early, so that the rest are passed over.
fn Grouped.offer_by_groups(self, edit shortlist: Shortlist) {
  proved require @are_true(shortlist.candidates)
  claim never panics
  claim shortlist.top_size == old shortlist.top_size and @are_true(shortlist.candidates)
  claim every id in 0..@cursors.size { shortlist.has_seen(@standing(id)) }

  highest = List.filled_by(@cursors.size.ceil_div(@group_size), group => @highest_count(group))
  var groups = List.filled_by(highest.size, group => Size(group))
  groups.sort_by_int(group => -highest[group])
  prove every group in 0..highest.size { groups.has(group) }
  prove every id in 0..@cursors.size {
    id / @group_size < highest.size and groups.has(Size(id / @group_size))
  }

  for done, group in groups {
    invariant shortlist.top_size == old shortlist.top_size and @are_true(shortlist.candidates)
    invariant every id in 0..@cursors.size {
      if groups[..done].has(Size(id / @group_size)) { shortlist.has_seen(@standing(id)) }
    }

    // None of the group's ids can do better than this.
    limit = Standing { id: u32(group * @group_size), count: highest[group] }
    if shortlist.would_take(limit) { @offer_group(edit shortlist, group) }
  }
}

fn Grouped.highest_count(self, group: Size) -> Size {
  proved require group * @group_size < @cursors.size
  claim never panics
  claim not @has_more(group, result)

  run = @levels[@run_starts[group]..@run_starts[group + 1]]
  prove every offset, level in run { (level > 0) == @has_more(group, offset) } by {
    level_shows_counts(self, group, offset)
  }

  run.partition_point(level => level > 0)
}

fn Grouped.offer_group(self, edit shortlist: Shortlist, group: Size) {
  proved require @are_true(shortlist.candidates) and group * @group_size < @cursors.size
  claim never panics
  claim shortlist.top_size == old shortlist.top_size and @are_true(shortlist.candidates)
  claim every other: Standing {
    if (old shortlist).has_seen(other) { shortlist.has_seen(other) }
  }

  claim every id in 0..@cursors.size {
    if id / @group_size == group { shortlist.has_seen(@standing(id)) }
  }

  first_id = group * @group_size
  run_start = @run_starts[group]
  for id in first_id..min(first_id + @group_size, @cursors.size) {
    shortlist.offer(Standing { id: u32(id), count: @cursors[id] - run_start })
  }
}
