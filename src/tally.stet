// Slides a window over ids, for the ready-made answers.
//
// A plan can't prove anything of what a caller's functions do. These tallies are the package's own,
// so their proofs can follow the counts themselves from one range to the next.

import ./range { Span }
import ./window { overlap }

// How many moves early an id's count is fetched from memory.
const lead = 32

// Keeps how many times each id is in the window.
//
// It's internal so that an importer's release won't prove its `proved require` again.
internal trait Tally {
  spec count(self, id: u32) -> Int

  // The highest count that the id may reach.
  spec room(self, id: u32) -> Int

  // A hint that the id will soon be added or removed, for a tally that may not fit in the cache.
  prefetch(self, _id: u32) {}

  add(edit self, id: u32)
    proved require @count(id) < @room(id)
    claim every other: u32 { @count(other) == (old self).count(other) + Int(other == id) }
    claim every other: u32 { @room(other) == (old self).room(other) }

  remove(edit self, id: u32)
    proved require @count(id) > 0
    claim every other: u32 { @count(other) == (old self).count(other) - Int(other == id) }
    claim every other: u32 { @room(other) == (old self).room(other) }
}

// It has the counts of the span's ids, and room for those of the whole list.
pub spec fn is_tally_of<T: Tally>(tally: T, ids: [u32], start: Int, end: Int) -> Bool {
  0 <= start <= end <= ids.size and every id: u32 {
    tally.count(id) == ids[start..end].count_of(id) and tally.room(id) >= ids.count_of(id)
  }
}

// Moves the window to any span, touching only the ids that are in just one of the two.
//
// Without `inline`, a report on short periods takes about 4% longer.
internal inline fn Tally.slide(edit self, ids: [u32], from: Span, to: Span) {
  require from.end <= ids.size, to.end <= ids.size
  proved require is_tally_of(self, ids, from.start, from.end)
  claim never panics
  claim is_tally_of(self, ids, to.start, to.end)

  if overlap(from, to) > 0 {
    kept = Span { start: max(from.start, to.start), end: min(from.end, to.end) }
    @shrink(ids, from, kept)
    @grow(ids, kept, to)
  } else {
    @shrink(ids, from, Span.empty_at(from.end))
    @grow(ids, Span.empty_at(to.start), to)
  }
}

fn Tally.grow(edit self, ids: [u32], from: Span, to: Span) {
  require to.start <= from.start, from.end <= to.end <= ids.size
  proved require is_tally_of(self, ids, from.start, from.end)
  claim never panics
  claim is_tally_of(self, ids, to.start, to.end)

  for at in reverse to.start..from.start {
    invariant is_tally_of(self, ids, at, from.end)

    @look_ahead(ids, at - lead)
    proof part_has_fewer(ids, at, from.end, ids[at])
    @add(ids[at])
  }

  for at in from.end..to.end {
    invariant is_tally_of(self, ids, to.start, at)

    @look_ahead(ids, at + lead)
    proof part_has_fewer(ids, to.start, at + 1, ids[at])
    @add(ids[at])
  }
}

fn Tally.shrink(edit self, ids: [u32], from: Span, to: Span) {
  require from.start <= to.start, to.end <= from.end <= ids.size
  proved require is_tally_of(self, ids, from.start, from.end)
  claim never panics
  claim is_tally_of(self, ids, to.start, to.end)

  for at in from.start..to.start {
    invariant is_tally_of(self, ids, at, from.end)

    @look_ahead(ids, at + lead)
    @remove(ids[at])
  }

  for at in reverse to.end..from.end {
    invariant is_tally_of(self, ids, to.start, at)

    @look_ahead(ids, at - lead)
    @remove(ids[at])
  }
}

fn Tally.look_ahead(self, ids: [u32], at: Int) {
  if ids.get(at) is some(id) { @prefetch(id) }
}

proof fn part_has_fewer<T: Exact>(items: [T], start: Int, end: Int, value: T) {
  require 0 <= start <= end <= items.size
  claim items[start..end].count_of(value) <= items.count_of(value)
}
