import time
import ./helpers { Day }

fn rows_in<Row: Copy, Date: Ordered + Owned + Copy>(
  log: DatedLog<Row, Date>,
  periods: [Period<Date>],
) -> List<List<Row>> fails BadPeriod<Date> {
  log.spans_of(periods).map(span => copy log.rows[span.start..span.end])
}

test "a period has just its own rows, by date and then as given" (days: List<Day>, a: Day, b: Day) {
  log = DatedLog(List.filled_by(days.size, at => at), at => Int(days[at]))
  period = Period<Int>(min(a, b), max(a, b))
  var expected = List<Int>()
  for day in period.first..=period.last {
    for at, given in days {
      if given == day { expected.push(at) }
    }
  }

  expect log.rows.size == days.size
  expect rows_in(log, [period]) == [expected]
}

test "rows of one date stay in the order given in a long log too" {
  log = DatedLog(List.filled_by(3000, at => at), at => "day {2 - at % 3}")
  expect log.rows == List.filled_by(3000, place => place % 1000 * 3 + 2 - place / 1000)
}

test "each row's date is asked for once, in the order given" {
  var asked = List<Int>()
  log = DatedLog([3, 1, 2], row => {
    asked.push(row)
    row
  })

  expect log.rows == [1, 2, 3] and asked == [3, 1, 2]
}

test "a period may reach the first and last dates that there can be" {
  (first, last) = (Int.min_value(), Int.max_value())
  log = DatedLog([last, 0, first], row => row)
  expect rows_in(log, [Period(first, last), Period(last, last), Period(first, first)])
    == [[first, 0, last], [last], [first]]
}

fn calendar_date(text: Str) -> time.Date { time.Date.parse(text) else panic("not a date") }

test "a date may be a calendar date, and a row may be borrowed" {
  log = DatedLog("2027-01-01 2026-12-31 2026-02-28".words().list(), row => calendar_date(row))
  expect rows_in(log, [Period(calendar_date("2026-03-01"), calendar_date("2027-01-01"))])
    == [["2026-12-31", "2027-01-01"]]
}

test "a row dated NaN is kept but is in no period, and a period with a NaN is refused" {
  nan = 0.0 / 0.0
  log = DatedLog([(1.0, nan), (3.0, 0.0), (nan, 0.0), (1.0, 0.0), (0.0, nan)], row => row)
  expect log.rows.size == 5
  expect rows_in(log, [Period((0.0, 0.0), (2.0, 0.0))]) == [[(1.0, 0.0)]]
  expect log.spans_of([Period((nan, 0.0), (2.0, 0.0))]) fails BadPeriod { index: 0, .. }
  expect log.spans_of([Period((0.0, 0.0), (nan, 0.0))]) fails BadPeriod { index: 0, .. }
}

test "the first backward period is named, even if the log has no rows" {
  log = DatedLog(List<Int>(), row => row)
  _ = log.spans_of([Period(1, 1), Period(5, 4), Period(9, 8)]) catch bad {
    expect bad == BadPeriod { index: 1, period: Period(5, 4) }
    expect "{bad}" == "period 1 is 5 to 4, which runs backward"
    return
  }

  panic("the batch wasn't refused")
}
