// Keeps a caller's rows in order of date, so that each period's rows are a slice.

import ./common { Common }
import ./covered { Covered }
import ./distinct
import ./period { BadPeriod, Period, check_periods }
import ./period_plans { GrowingPeriodPlan, PeriodPlan }
import ./range { Span }
import ./report { BadReportOption, Options, Report, reports }

// `rows` are in order of date, and those of one date are in the order given.
pub type DatedLog<Row, Date: Ordered + Owned + Copy> {
  pub readonly rows: List<Row>,
  dates: List<Date>,
}

// The rows may be in any order. `date` is called once for each, in the order given.
pub fn DatedLog.new<Row, Date, E>(
  take rows: List<Row>,
  date: fn(Row) -> Date fails E,
) -> DatedLog<Row, Date> fails E {
  var entries = List<(Date, Row)>()
  for row in take rows { entries.push((date(row), row)) }
  entries.sort_by(entry => entry.0)

  var log = DatedLog<Row, Date> { rows: [], dates: [] }
  for (row_date, row) in take entries {
    log.dates.push(row_date)
    log.rows.push(row)
  }

  log
}

// Returns where each period's rows are.
fn DatedLog.spans_of(self, periods: [Period<Date>]) -> List<Span> fails BadPeriod<Date> {
  check_periods(periods)

  // A date with a NaN in it isn't equal to itself. It's sorted last, and is in no period.
  dates = @dates[..@dates.partition_point(date => date == date)]
  periods.map(period => Span {
    start: dates.partition_point(date => date < period.first),
    end: dates.partition_point(date => date <= period.last),
  })
}

// Says what `answer` will cost before any row is touched.
pub fn DatedLog.plan(self, periods: [Period<Date>]) -> PeriodPlan<Row> fails BadPeriod<Date> {
  from self

  PeriodPlan(@rows, @spans_of(periods))
}

// The same, for `answer_growing`.
pub fn DatedLog.growing_plan(self, periods: [Period<Date>]) -> GrowingPeriodPlan<Row>
    fails BadPeriod<Date> {
  from self

  GrowingPeriodPlan(@rows, @spans_of(periods))
}

// Returns an answer for each period, in the order asked. `empty` is the summary of no rows, and
// `remove` has to undo `add`.
//
// Rows come and go at both ends of the window, so the answer mustn't depend on their order. If it
// does, use `plan`, whose `answer` says which end is changing.
pub fn DatedLog.answer<Row, Date, Summary: Owned, Answer: Owned, E>(
  self,
  periods: [Period<Date>],
  take empty: Summary,
  add: fn(edit Summary, Row) fails E,
  remove: fn(edit Summary, Row) fails E,
  read: fn(Summary) -> Answer fails E,
) -> List<Answer> fails BadPeriod<Date> | E {
  @plan(periods).answer(
    empty,
    (edit summary, row, _) => add(edit summary, row),
    (edit summary, row, _) => remove(edit summary, row),
    read,
  )
}

// Like `answer`, for a summary that can't undo an addition, such as a maximum. It may make as many
// copies of the summary as there are periods, so it suits one that's cheap to copy.
//
// If the answer depends on the order of the rows, use `growing_plan`.
pub fn DatedLog.answer_growing<Row, Date, Summary: Owned + Copy, Answer: Owned, E>(
  self,
  periods: [Period<Date>],
  empty: Summary,
  add: fn(edit Summary, Row) fails E,
  read: fn(Summary) -> Answer fails E,
) -> List<Answer> fails BadPeriod<Date> | E {
  @growing_plan(periods).answer(empty, (edit summary, row, _) => add(edit summary, row), read)
}

// Returns the number of different values in each period, in the order asked. `value` is called once
// for each row that's in some period.
pub fn DatedLog.distinct_counts<Row, Date, Value: Key + Copy, E>(
  self,
  periods: [Period<Date>],
  value: fn(Row) -> Value fails E,
) -> List<Int> fails BadPeriod<Date> | E {
  covered = Covered.by(@spans_of(periods))
  distinct.distinct_counts(covered.positions.map(at => value(@rows[at])), covered.spans)
}

// Returns the most common value in each period, in the order asked, or none if it has no rows. If
// several values tie, it's the smallest of them.
pub fn DatedLog.most_common<Row, Date, Value: Key + Ordered + Copy, E>(
  self,
  periods: [Period<Date>],
  value: fn(Row) -> Value fails E,
) -> List<Common<Value>?> fails BadPeriod<Date> | E {
  covered = Covered.by(@spans_of(periods))
  common.most_common(covered.positions.map(at => value(@rows[at])), covered.spans)
}

// Returns a report on each period, in the order asked. Its regulars are the values that occur on at
// least `min_dates` different dates of the period, and its top has up to `top_size` values.
pub fn DatedLog.report<Row, Date, Value: Key + Ordered + Copy, E>(
  self,
  periods: [Period<Date>],
  value: fn(Row) -> Value fails E,
  top_size: Int,
  min_dates: Int,
) -> List<Report<Value>> fails BadPeriod<Date> | BadReportOption | E {
  covered = Covered.by(@spans_of(periods))
  options = Options(top_size, min_dates)
  values = covered.positions.map(at => value(@rows[at]))
  reports(values, covered.positions.map(at => @dates[at]), covered.spans, options)
}
