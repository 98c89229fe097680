// Finds the ids with a window's highest counts, by whichever of three searches is quickest.

import ./grouped { Grouped }
import ./shortlist { Shortlist, TopSize }
import ./standing { Standing, are_ranked }
import ./tally { Tally }

// Sorting a window takes about as long, for each of its ids, as looking at this many counts.
const looks_per_sorted_id = 32

// For a top that's no longer than this, a shortlist is quicker than sorting any window.
const longest_short_top = 10

// Each id in `top` has its true count, and one that's left out is beaten by a full list.
pub spec fn are_top_ids(top: [Standing], window: [u32], top_size: Int) -> Bool {
  top.size <= top_size
    and are_ranked(top)
    and (every entry in top {
      entry.count > 0 and entry.count == window.count_of(u32(entry.id))
    })
    and every id in window {
      (any entry in top { entry.id == id })
        or (top.size == top_size and every entry in top {
          entry.count > window.count_of(id)
            or (entry.count == window.count_of(id) and entry.id < id)
        })
    }
}

// Sort the window's ids, or offer them to a shortlist, or offer it the tally's best groups.
type Search = sorting | window | groups

fn quickest_search(tally: Grouped, window_size: Size, top_size: TopSize) -> Search {
  // Each id of a top may take a look at every count in its group.
  looks = min(i128(top_size) * tally.group_size, tally.id_count())
  if top_size > longest_short_top and window_size < looks / looks_per_sorted_id {
    :sorting
  } else if window_size < tally.group_size {
    :window
  } else {
    :groups
  }
}

// Returns the ids with the highest counts, in order. Ties go to the smallest.
//
// It's internal so that an importer's release won't prove its `proved require` again.
internal fn top_ids(tally: Grouped, window: [u32], top_size: TopSize) -> List<Standing> {
  proved require every id: u32 { tally.count(id) == window.count_of(id) }
  claim never panics
  claim are_top_ids(result, window, top_size)

  match quickest_search(tally, window.size, top_size) {
    :sorting => sorted_top(tally, window, top_size)
    :window => shortlist_of_window(tally, window, top_size).finish()
    :groups => shortlist_of_groups(tally, top_size).finish()
  }
}

fn sorted_top(tally: Grouped, window: [u32], top_size: TopSize) -> List<Standing> {
  proved require every id: u32 { tally.count(id) == window.count_of(id) }
  claim never panics
  claim are_top_ids(result, window, top_size)

  var ids = window.sorted()
  ids.dedup()
  var ranked = ids.map(id => tally.standing_of(id))
  spec by_id = ranked
  prove every j, later in by_id {
    every i in 0..j { by_id[i].id < later.id }
  }

  prove every id in window { by_id.has(tally.standing(id)) }
  ranked.sort_by_int(entry => -entry.count)
  prove are_ranked(ranked)
  prove every id in window { ranked.has(tally.standing(id)) }
  prove every entry in ranked { entry.count > 0 and are_true(tally, [entry]) }
  copy ranked.first_items(top_size)
}

fn shortlist_of_window(tally: Grouped, window: [u32], top_size: TopSize) -> Shortlist {
  proved require every id in window { id < tally.id_count() }
  claim never panics
  claim result.top_size == top_size and are_true(tally, result.candidates)
  claim every id in window { result.has_seen(tally.standing(id)) }

  var shortlist = Shortlist(top_size)
  for id in window { shortlist.offer(tally.standing_of(id)) }
  shortlist
}

// Taking the best groups first raises the shortlist's bar early, so that the rest are passed over.
fn shortlist_of_groups(tally: Grouped, top_size: TopSize) -> Shortlist {
  claim never panics
  claim result.top_size == top_size and are_true(tally, result.candidates)
  claim every id in 0..tally.id_count() { result.has_seen(tally.standing(id)) }

  highest = List.filled_by(tally.group_count(), group => tally.highest_count(group))
  var groups = List.filled_by(highest.size, group => Size(group))
  groups.sort_by_int(group => -highest[group])
  prove every group in 0..highest.size { groups.has(group) }
  prove every id in 0..tally.id_count() {
    id / tally.group_size < highest.size and groups.has(Size(id / tally.group_size))
  }

  var shortlist = Shortlist(top_size)
  for done, group in groups {
    invariant every id in 0..tally.id_count() {
      if groups[..done].has(Size(id / tally.group_size)) { shortlist.has_seen(tally.standing(id)) }
    }

    // None of the group's ids can do better than this.
    limit = Standing { id: group * tally.group_size, count: highest[group] }
    if shortlist.would_take(limit) { offer_group(tally, edit shortlist, group) }
  }

  shortlist
}

fn offer_group(tally: Grouped, edit shortlist: Shortlist, group: Size) {
  proved require are_true(tally, shortlist.candidates) and group < tally.group_count()
  claim never panics
  claim shortlist.top_size == old shortlist.top_size and are_true(tally, shortlist.candidates)
  claim every other: Standing {
    if (old shortlist).has_seen(other) { shortlist.has_seen(other) }
  }

  claim every id in 0..tally.id_count() {
    if id / tally.group_size == group { shortlist.has_seen(tally.standing(id)) }
  }

  first_id = group * tally.group_size
  for id in first_id..min(first_id + tally.group_size, tally.id_count()) {
    shortlist.offer(tally.standing_in(group, id))
  }
}

// Each has the count that the tally gives its id.
spec fn are_true(tally: Grouped, standings: [Standing]) -> Bool {
  every standing in standings {
    standing.id < tally.id_count() and standing.count == tally.count_at(standing.id)
  }
}
