// Counts the ids that occur on enough different dates.
//
// A period has all of a date's rows or none. So once an id's repeats on each date are dropped, its
// count in a period is its number of dates there.

import ./ids { Numbering }
import ./range { Span }
import ./tally { Tally }

// How many different dates make a regular.
pub type DateCount = Int where it >= 1

// A list's ids without their repeats on each date, and how many are kept before each position.
pub type OnceADate { pub readonly ids: List<u32>, kept_before: List<Size> }

// `dates` has the date of each id, and equal dates are next to each other.
internal fn OnceADate.of<Date: Equal>(numbering: Numbering, dates: [Date]) -> OnceADate {
  var ids = List<u32>(), kept_before: List<Size> = [0], date_start = 0

  // For each id, the position just past the last one so far.
  var latest = List.filled(numbering.id_count, 0)
  for at, id in numbering.ids {
    if dates[at] != dates[date_start] { date_start = at }
    if latest[id] <= date_start { ids.push(id) }
    latest[id] = at + 1
    kept_before.push(ids.size)
  }

  OnceADate { ids, kept_before }
}

// Where the ids that are kept of a span are.
internal fn OnceADate.narrowed(self, span: Span) -> Span {
  Span { start: @kept_before[span.start], end: @kept_before[span.end] }
}

// How often each id is in the window, and the `total` of ids that are there often enough.
pub type Regulars { counts: List<Size>, min_dates: DateCount, pub readonly total: Int }

internal fn Regulars.new(id_count: Size, min_dates: DateCount) -> Regulars {
  Regulars { counts: List.filled(id_count, 0), min_dates, total: 0 }
}

pub Regulars is Tally {
  spec fn count(self, id: u32) -> Int { @counts.get(id) else 0 }

  spec fn room(self, id: u32) -> Int {
    if id < @counts.size { Size.largest() } else { 0 }
  }

  fn prefetch(self, id: u32) { @counts.prefetch(id) }

  fn add(edit self, id: u32) {
    @counts[id] += 1
    @total += Int(@counts[id] == @min_dates)
  }

  fn remove(edit self, id: u32) {
    @total -= Int(@counts[id] == @min_dates)
    @counts[id] -= 1
  }
}
