// Keeps the best few of the ids that it's offered, by their counts.

import ./leaders { Leader, nobody }

// How many to keep. It may be far more than there are, so no room is set aside for that many.
pub type TopSize = Int where it >= 0

// A higher count comes first, and then a smaller id.
pub fn beats(a: Leader, b: Leader) -> Bool {
  a.count > b.count or (a.count == b.count and a.index < b.index)
}

// `bar` is the last of the best that have been found, or `nobody` until there are enough of them.
pub type Shortlist { top_size: TopSize, candidates: List<Leader>, bar: Leader }

pub fn Shortlist.new(top_size: TopSize) -> Shortlist {
  Shortlist { top_size, candidates: [], bar: nobody }
}

pub fn Shortlist.would_take(self, candidate: Leader) -> Bool {
  @top_size > 0 and beats(candidate, @bar)
}

// An id may be offered again, with the same count.
pub inline fn Shortlist.offer(edit self, candidate: Leader) {
  if not @would_take(candidate) { return }
  @candidates.push(candidate)

  // Sorting only when half can go costs each candidate about log K steps.
  if @candidates.size / 2 >= @top_size { @trim() }
}

fn Shortlist.trim(edit self) {
  @candidates.sort_with(beats)
  @candidates.dedup()
  if @candidates.size >= @top_size > 0 {
    @candidates.truncate(@top_size)
    @bar = @candidates[@top_size - 1]
  }
}

// Returns the best, in order.
pub fn Shortlist.finish(take self) -> List<Leader> {
  @trim()
  take @candidates
}
