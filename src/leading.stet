// Reads a tally's leading id, which has the highest count and is the smallest of those that tie.

import ./grouped { Grouped }
import ./standing { Standing, beats }
import ./tally { Tally }

// In an empty window every id has a count of 0, so the smallest leads.
pub const all_tied_at_zero = Standing { id: 0, count: 0 }

// It's internal so that an importer's release won't prove its `proved require` again.
internal trait Leading: Tally {
  leading_id(self, window: [u32]) -> Standing uses nothing
    proved require every id: u32 { @count(id) == window.count_of(id) }
    claim result.count == @count(u32(result.id))
    claim every id: u32 {
      @count(id) < result.count or (@count(id) == result.count and result.id <= id)
    }
}

// It looks at each group, or at the window's own ids if those are fewer.
pub Grouped is Leading {
  fn leading_id(self, window: [u32]) -> Standing {
    if window.size < @group_size { best_among(self, window) } else { best_by_groups(self) }
  }
}

fn best_among(tally: Grouped, window: [u32]) -> Standing {
  proved require every id: u32 { tally.count_at(id) == window.count_of(id) }
  claim never panics
  claim is_led_by(tally, result)

  var best = all_tied_at_zero
  for done, id in window {
    invariant if done == 0 {
      best == all_tied_at_zero
    } else {
      best.count == tally.count_at(best.id) and best.count > 0
    }

    invariant every seen in window[..done] { is_behind(tally, seen, best) }

    standing = tally.standing_of(id)
    if beats(standing, best) { best = standing }
  }

  best
}

fn best_by_groups(tally: Grouped) -> Standing {
  claim never panics
  claim is_led_by(tally, result)

  var count: Size = 0, best_group = 0
  for group in 0..tally.group_count() {
    invariant count == 0 or (0 <= best_group < group and tally.has_count(best_group, count))
    invariant every id in 0..tally.id_count() {
      if id / tally.group_size < group {
        tally.count_at(id) <= count
          and (count == 0 or id / tally.group_size >= best_group or tally.count_at(id) < count)
      }
    }

    if tally.exceeds(group, count) {
      count = tally.highest_count(group)
      best_group = group
    }
  }

  if count == 0 { return all_tied_at_zero }
  Standing { id: tally.first_with_count(best_group, count), count }
}

// It has its true count, and no id has a higher one, or the same unless it's larger.
spec fn is_led_by(tally: Grouped, best: Standing) -> Bool {
  best.count == tally.count_at(best.id) and every id: u32 { is_behind(tally, id, best) }
}

spec fn is_behind(tally: Grouped, id: Int, best: Standing) -> Bool {
  tally.count_at(id) < best.count or (tally.count_at(id) == best.count and best.id <= id)
}
