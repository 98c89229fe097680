// Dates of several parts, any of which may be a NaN.

import mo { DatedLog, Period }
import ./log_helpers { each_call }

const nan = 0.0 / 0.0

type DayAndHour = (Int, F64)

data Time { day: Int, hour: F64 }
Time is Ordered

const times: List<DayAndHour> = [(1, 5.0), (2, 0.0), (2, 7.0)]

fn time_of(row: DayAndHour) -> Time { Time { day: row.0, hour: row.1 } }

// Returns the text of each call's failure.
fn refusal<Row, Date: Ordered + Owned + Copy + Shown>(
  log: DatedLog<Row, Date>,
  periods: [Period<Date>],
) -> Text {
  each_call(log, periods) catch bad { return "{bad}" }
  panic("the batch wasn't refused")
}

test "every call refuses a period with a NaN inside a date, even if the log has no rows" {
  (first, last) =
    each(((1, nan), (2, 9.0)), ((1, 0.0), (2, nan)), ((1, nan), (2, nan)), ((1, nan), (1, 9.0)))

  rows = copy times[..each(3, 0)]
  if each(false, true) {
    expect refusal(DatedLog(rows, time_of), [Period(time_of(first), time_of(last))])
      == "period 0 is {time_of(first)} to {time_of(last)}, which has a NaN"
  } else {
    expect refusal(DatedLog(rows, row => row), [Period(first, last)])
      == "period 0 is {first} to {last}, which has a NaN"
  }
}

test "the first bad period of either sort is named, and only a backward one is called that" {
  log = DatedLog(times, row => row)
  (good, with_nan) = (Period((1, 0.0), (2, 9.0)), Period((1, nan), (2, 9.0)))
  backward = Period((2, 0.0), (1, 0.0))
  expect refusal(log, [good, with_nan, backward])
    == "period 1 is (1, NaN) to (2, 9), which has a NaN"
  expect refusal(log, [good, backward, with_nan])
    == "period 1 is (2, 0) to (1, 0), which runs backward"
}

test "a NaN is the reason given, even if it's the whole date or the days run backward" {
  expect refusal(DatedLog(times, row => row.1), [Period(1.0, nan)])
    == "period 0 is 1 to NaN, which has a NaN"
  expect refusal(DatedLog(times, row => row), [Period((2, 0.0), (1, nan))])
    == "period 0 is (2, 0) to (1, NaN), which has a NaN"
}

test "a period may reach infinity, and a row with a NaN is still kept last and in no period" {
  var log = DatedLog(times, row => row)
  periods = [Period((1, -F64.infinity()), (2, F64.infinity())), Period((1, 6.0), (2, 0.0))]
  expect rows_and_days(log, periods) == [(3, 2), (1, 1)]

  log.add([(1, nan), (1, 6.0)], row => row)
  expect "{log.rows}" == "[(1, 5), (1, 6), (2, 0), (2, 7), (1, NaN)]"
  expect rows_and_days(log, periods) == [(4, 2), (2, 2)]
}

fn rows_and_days(
  log: DatedLog<DayAndHour, DayAndHour>,
  periods: [Period<DayAndHour>],
) -> List<(Int, Int)> {
  log.report(periods, row => row.0, 0, 1).map(report => (report.row_count, report.distinct_count))
}

// With so few numbers, dates often tie in their first part, or in both.
table Part     | number: F64 {
  lowest       | -F64.infinity()
  minus_zero   | -0.0
  zero         | 0.0
  one          | 1.0
  not_a_number | nan
}

data Parts { high: Part, low: Part }

fn Parts.has_nan(self) -> Bool { @high == :not_a_number or @low == :not_a_number }
fn Parts.pair(self) -> (F64, F64) { (@high.number, @low.number) }

data Nested { era: Text, high: F32, low: (Bool, F64) }
Nested is Ordered

// Every type of date here is ordered by its high part, and then by its low one.
fn check_period<Date: Ordered + Owned + Copy>(
  rows: [Parts],
  first: Parts,
  last: Parts,
  date: fn(F64, F64) -> Date,
) {
  places = List.filled_by(rows.size, at => at)
  log = DatedLog(places, at => date(rows[at].high.number, rows[at].low.number))
  period =
    Period(date(first.high.number, first.low.number), date(last.high.number, last.low.number))
  is_good = not first.has_nan() and not last.has_nan() and first.pair() <= last.pair()
  answers = log.answer_growing(
    [period],
    empty: List<Int>(),
    add: (edit seen, at) => seen.push(at),
    read: seen => seen.sorted(),
  ) catch _ {
    expect not is_good
    return
  }

  within =
    places.filter(at => not rows[at].has_nan() and first.pair() <= rows[at].pair() <= last.pair())
  expect answers == [within] and is_good
}

test "a period is refused or gets just the rows within it, whatever its dates are made of" (
  rows: List<Parts>,
  first: Parts,
  last: Parts,
) {
  check_period(rows, first, last, (high, low) => (high, low))
  check_period(rows, first, last, (high, low) => [high, low])
  check_period(rows, first, last, (high, low) => [high, low].list())
  check_period(rows, first, last, (high, low) => (Box.of(high), Frozen.of(low)))
  check_period(rows, first, last, (high, low) => Nested {
    era: "AD",
    high: F32(high),
    low: (true, low),
  })
}
