// Keeps a caller's rows in order of date, so that each period's rows are a slice.
//
// This file makes a log. Its other methods are in dated/, as parts, since they need its private
// dates.

part dated/adding, dated/spans, dated/summaries, dated/ready_made, proofs/dated

import ./common { Common }
import ./covered { Covered }
import ./dates { has_nan, is_nan_free }
import ./distinct
import ./growing
import ./insertion { insert_all }
import ./late { late_places }
import ./period { BadPeriod, Period, all_are_good, check_periods }
import ./period_plans { GrowingPeriodPlan, PeriodPlan }
import ./range { Span, total_size }
import ./regulars { are_in_order, has_whole_dates }
import ./report { BadReportOption, Options, Report, reports }
import ./route { are_readings_of_spans, too_many_moves }
import ./sliding
import ./tracked { Tracked, are_answers_of }
import ./window { stays_within }

// `rows` are in order of date, and those of one date are in the order given.
pub type DatedLog<Row, Date: Ordered + Owned + Copy> {
  pub readonly rows: List<Row>,
  dates: List<Date>,
  // Where each row was among those that were given. After `add`, those are the rows that the log
  // had, and then the new ones.
  sources: ProofOnly<List<Int>>,
}
  claim @dates.size == @rows.size
  // A date with a NaN in it is sorted last, and is in no period.
  claim every j, later in @dates {
    not is_nan_free(later)
      or every earlier in @dates[..j] { is_nan_free(earlier) and earlier <= later }
  }

// The rows may be in any order. `date` is called once for each, in the order given.
pub fn DatedLog.new<Row, Date, E>(
  take rows: List<Row>,
  date: fn(Row) -> Date fails E,
) -> DatedLog<Row, Date> fails E {
  // Every row is kept once, with its own date, and rows of one date stay in the order given.
  claim if succeeds { is_gathered(result.rows, old rows, result.sources) }
  claim if succeeds {
    every at, row in result.rows { date(row) returns own and identical(result.dates[at], own) }
  }

  claim if succeeds { result.keeps_ties() }

  var entries = List<Entry<Row, Date>>()
  for at, row in take rows {
    invariant entries.size == at and every done, entry in entries {
      entry.source == done
        and identical(entry.row, (old rows)[done])
        and identical(entry.date, date(entry.row))
    }

    entries.push(Entry { date: date(row), row, source: proof_only(at) })
  }

  spec given = entries
  entries.sort_by(entry => entry.date)
  spec by_date = entries
  var sorted_rows = List<Row>(), dates = List<Date>()
  for at, entry in take entries {
    invariant identical(sorted_rows, by_date[..at].map(done => done.row))

    dates.push(take entry.date)
    sorted_rows.push(take entry.row)
  }

  sources: ProofOnly<List<Int>> = proof_only(by_date.map(entry => Int(entry.source)))
  prove given.map(entry => Int(entry.source)) == range_list(0, given.size)
  prove is_permutation(sources, range_list(0, given.size))
  DatedLog { rows: sorted_rows, dates, sources }
}

// A row with its date, and its place among those that were given.
data Entry<Row, Date> { date: Date, row: Row, source: ProofOnly<Int> }

// Rows of one date are in the order given, and so are all those whose dates have a NaN.
spec fn DatedLog.keeps_ties(self) -> Bool {
  @sources.size == @rows.size and every j in 0..@rows.size {
    every i in 0..j {
      if @dates[i] == @dates[j] or not is_nan_free(@dates[i]) { @sources[i] < @sources[j] }
    }
  }
}
