// Keeps a caller's rows in order of date, so that each period's rows are a slice.

import ./period { BadPeriod, Period, check_periods }
import ./range { Span }

// `rows` are in order of date, and those of one date are in the order given.
pub type DatedLog<Row, Date> { pub readonly rows: List<Row>, dates: List<Date> }

// The rows may be in any order. `date` is called once for each, in the order given.
pub fn DatedLog.new<Row, Date: Ordered + Owned + Copy, E>(
  take rows: List<Row>,
  date: fn(Row) -> Date fails E,
) -> DatedLog<Row, Date> fails E {
  var entries = List<(Date, Row)>()
  for row in take rows { entries.push((date(row), row)) }
  entries.sort_by(entry => entry.0)

  var log = DatedLog<Row, Date> { rows: [], dates: [] }
  for (row_date, row) in take entries {
    log.dates.push(row_date)
    log.rows.push(row)
  }

  log
}

// Returns where each period's rows are.
internal fn DatedLog.spans_of<Row, Date: Ordered + Owned + Copy>(
  self,
  periods: [Period<Date>],
) -> List<Span> fails BadPeriod<Date> {
  check_periods(periods)

  // A date with a NaN in it isn't equal to itself. It's sorted last, and is in no period.
  dates = @dates[..@dates.partition_point(date => date == date)]
  periods.map(period => Span {
    start: dates.partition_point(date => date < period.first),
    end: dates.partition_point(date => date <= period.last),
  })
}
