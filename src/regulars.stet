// Counts the ids that occur on enough different dates.
//
// A period has all of a date's rows or none. So once an id's repeats on each date are dropped, its
// count in a period is its number of dates there.

part proofs/regulars

import ./counts { Counts }
import ./dates { is_nan_free }
import ./ids { Numbering }
import ./range { Span }
import ./tally { Tally, is_tally_of }

// No earlier row has both this one's value and its date.
pub spec fn is_new_date<Value: Equal, Date: Equal>(
  values: [Value],
  dates: [Date],
  at: Int,
) -> Bool {
  0 <= at < values.size == dates.size
    and every earlier in 0..at { values[earlier] != values[at] or dates[earlier] != dates[at] }
}

// The number of different dates that the value occurs on.
pub spec fn date_count<Value: Equal, Date: Equal>(
  value: Value,
  values: [Value],
  dates: [Date],
) -> Int {
  range_list(0, values.size).count(at => values.get(at) == value and is_new_date(values, dates, at))
}

// The number of different values that occur on at least `min_dates` different dates.
pub spec fn regular_count<Value: Equal, Date: Equal>(
  values: [Value],
  dates: [Date],
  min_dates: Int,
) -> Int {
  range_list(0, values.size).count(at => {
    values.get(at) is some(value)
      and not values[..at].has(value)
      and date_count(value, values, dates) >= min_dates
  })
}

// Unlike `sorted`, this rules out a NaN.
pub spec fn are_in_order<Date: Ordered>(dates: [Date]) -> Bool {
  every j, later in dates {
    is_nan_free(later) and every i in 0..j { dates[i] <= later }
  }
}

// None of the span's dates is also before it.
pub spec fn has_whole_dates<Date: Equal>(dates: [Date], span: Span) -> Bool {
  span.end <= dates.size and every at in span.start..span.end {
    every earlier in 0..span.start { dates[earlier] != dates[at] }
  }
}

// A list's ids without their repeats on each date, and how many are kept before each position.
pub type OnceADate { pub readonly ids: List<u32>, kept_before: List<Size> }
  claim every j, kept in @kept_before {
    kept <= @ids.size and every i in 0..j { @kept_before[i] <= kept }
  }

pub spec fn OnceADate.describes<Date: Equal>(self, numbering: Numbering, dates: [Date]) -> Bool {
  @kept_before.size == numbering.ids.size + 1
    and dates.size == numbering.ids.size
    and (every id in @ids { id < numbering.id_count })
    and are_kept(@ids, @kept_before, numbering.ids, dates)
}

// `dates` has the date of each id.
//
// It's internal so that an importer's release won't prove its `proved require` again.
internal fn OnceADate.of<Date: Ordered>(numbering: Numbering, dates: [Date]) -> OnceADate {
  proved require numbering.is_in_range() and dates.size == numbering.ids.size
  proved require are_in_order(dates)
  claim never panics
  claim result.describes(numbering, dates)

  var ids = List<u32>(), kept_before: List<Size> = [0], date_start = 0

  // For each id, the position just past the last one so far.
  var latest = List.filled(numbering.id_count, 0)
  for at, id in numbering.ids {
    invariant kept_before.size == at + 1
      and kept_before[at] == ids.size
      and latest.size == numbering.id_count

    // Each id so far was kept just if it was new on its date.
    invariant are_kept(ids, kept_before, numbering.ids, dates)
    invariant 0 <= date_start <= max(0, at - 1) and every earlier in 0..at {
      (dates[earlier] == dates[date_start]) == (earlier >= date_start)
    }

    invariant every each_id, past in latest {
      0 <= past <= at and (past == 0 or numbering.ids[past - 1] == each_id)
    }

    invariant every earlier in 0..at { latest[numbering.ids[earlier]] > earlier }

    if dates[at] != dates[date_start] { date_start = at }

    // An id is new on this date just if its last one came before the date's first row.
    prove (latest[id] <= date_start) == is_new_date(numbering.ids, dates, at)
    if latest[id] <= date_start { ids.push(id) }
    latest[id] = at + 1
    kept_before.push(ids.size)
  }

  OnceADate { ids, kept_before }
}

// Where the ids that are kept of a span are.
internal fn OnceADate.narrowed(self, span: Span) -> Span {
  proved require span.end < @kept_before.size
  claim never panics
  claim result.end <= @ids.size

  Span { start: @kept_before[span.start], end: @kept_before[span.end] }
}
