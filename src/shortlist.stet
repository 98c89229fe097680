// Keeps the best few of the ids that it's offered, by their counts.

import ./standing { Standing, are_ranked, beats }

// How many to keep. It may be far more than there are, so no room is set aside for that many.
pub type TopSize = Int where it >= 0

// Any id that's in the window beats this, and no other does. So one comparison with the bar does
// for both, where an optional bar would need more tests for each id that's offered.
const no_bar = Standing { id: 0, count: 0 }

// `bar` is the last of the best that have been found, or `no_bar` until there are enough of them.
pub type Shortlist {
  pub readonly top_size: TopSize,
  pub readonly candidates: List<Standing>,
  bar: Standing,
}
  claim every candidate in @candidates { candidate.count > 0 and not beats(@bar, candidate) }
  claim @top_size > 0 or @candidates.is_empty()
  claim @bar == no_bar
    or (0 < @top_size <= @candidates.size
      and @candidates[@top_size - 1] == @bar
      and are_ranked(@candidates[..@top_size]))

// Offering it now would change nothing.
pub spec fn Shortlist.has_seen(self, candidate: Standing) -> Bool {
  @candidates.has(candidate) or not @would_take(candidate)
}

pub fn Shortlist.new(top_size: TopSize) -> Shortlist {
  Shortlist { top_size, candidates: [], bar: no_bar }
}

pub fn Shortlist.would_take(self, candidate: Standing) -> Bool {
  @top_size > 0 and beats(candidate, @bar)
}

// An id may be offered again, with the same count.
pub inline fn Shortlist.offer(edit self, candidate: Standing) {
  claim never panics
  claim @top_size == old @top_size and @has_seen(candidate)
  claim every other: Standing {
    if (old self).has_seen(other) { @has_seen(other) }
  }

  claim every kept in @candidates { kept == candidate or (old @candidates).has(kept) }

  if not @would_take(candidate) { return }
  @candidates.push(candidate)

  // Sorting only when half can go costs each candidate about log K steps.
  if @candidates.size / 2 >= @top_size { @trim() }
}

fn Shortlist.trim(edit self) {
  claim never panics
  claim @top_size == old @top_size and are_ranked(@candidates) and @candidates.size <= @top_size
  claim @bar == no_bar or @candidates.size == @top_size
  claim every other: Standing {
    if (old self).has_seen(other) { @has_seen(other) }
  }

  claim every kept in @candidates { (old @candidates).has(kept) }

  spec before = @candidates
  @candidates.sort_with(beats)
  @candidates.dedup()
  prove are_ranked(@candidates)
  prove every candidate in before { @candidates.has(candidate) }
  proof if @bar != no_bar {
    pigeonhole(before[..@top_size], standing => standing, @candidates)
  }

  if @candidates.size >= @top_size > 0 {
    @candidates.truncate(@top_size)
    @bar = @candidates[@top_size - 1]
  }
}

// Returns the best, in order.
pub fn Shortlist.finish(take self) -> List<Standing> {
  claim never panics
  claim are_ranked(result) and result.size <= old @top_size
  claim every kept in result { kept.count > 0 and (old @candidates).has(kept) }

  // One that was offered is only left out if the list is full of better ones.
  claim every other: Standing {
    if other.count > 0 and (old self).has_seen(other) and not result.has(other) {
      result.size == old @top_size and every kept in result { beats(kept, other) }
    }
  }

  @trim()
  take @candidates
}
