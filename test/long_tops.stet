// Times reports with a long top on short moving periods, against counting and sorting each period
// from scratch, and compares every report.
//
// It compares CPU times on one core, so that other work on the machine doesn't count. It has a
// fifth of the rows and periods, or with the argument `full`, five million rows on all cores.

import cores
import mo { Common, DatedLog, Period, Report }
import random
import ./helpers/measuring { Counts, Timer, check, expect_report, is_full }

const value_count = 999_983

// Row i has the value i × i, or any at all. Or nine rows in ten have one of a few hundred.
type Values = squares | scattered | regulars

data Shape { values: Values, top_size: Int, period_count: Size, period_length: Int = 1500 }

// Each row has a day of its own, so a regular is a value with two rows.
fn from_scratch(rows: [(Int, Int)], top_size: Int) -> Report<Int> {
  var counts = Map<Int, Int>()
  for (_, value) in rows { counts.increment(value) }
  var top = counts.map((value, count) => Common { value, count })
  top.sort_by(entry => (-entry.count, entry.value))
  top.truncate(top_size)
  regular_count = counts.count((_, count) => count >= 2)
  Report { row_count: rows.size, distinct_count: counts.size, regular_count, top }
}

fn checked_reports(shape: Shape) -> List<Report<Int>> {
  share = if is_full() { 1 } else { 5 }
  var rng = random.new(1)
  rows = List.filled_by(5_000_000 / share, day => match shape.values {
    :squares => (Int(day), day * day % value_count)
    :scattered => (Int(day), Int(rng.below(value_count)))
    :regulars =>
      (Int(day), if day % 10 == 0 { rng.below(value_count) } else { rng.below(300) * 3331 })
  })

  log = DatedLog(rows, row => row.0)
  step = 99 * shape.period_length / 1500
  periods = List.filled_by(shape.period_count / share, number => {
    Period(number * step, number * step + shape.period_length - 1)
  })

  timer = if is_full() { Timer.wall } else { Timer.cpu }
  (expected, counting) = timer.timed(() => {
    periods.map(period => from_scratch(log.rows[period.first..period.last + 1], shape.top_size))
  })

  (reports, batched) =
    timer.timed(() => log.report(periods, row => row.1, shape.top_size, min_dates: 2))
  Console.print("{shape}: {batched.ms()} ms, against {counting.ms()} ms from scratch")
  check(reports == expected, "the reports for {shape}")
  check(batched * 2 <= counting * 3, "the time for {shape}")
  reports
}

fn main() {
  if not is_full() { cores.at_most(1) }
  reports = checked_reports(Shape { values: :squares, top_size: 1000, period_count: 50_000 })
  (first, middle) = (reports[0], reports[5045])
  expect_report(first, Counts { rows: 1500, distinct: 1500, regulars: 0, top: 1000 }, [0, 1, 4], 1)
  expect_report(
    middle,
    Counts { rows: 1500, distinct: 963, regulars: 537, top: 963 },
    [249_996, 249_998],
    2,
  )
  check(first.top.last() == Common { value: 483_541, count: 1 }, "the end of the first top")
  check(middle.top.last() == Common { value: 999_086, count: 1 }, "the end of the middle top")

  _ = checked_reports(Shape { values: :scattered, top_size: 1000, period_count: 50_000 })
  _ = checked_reports(Shape { values: :scattered, top_size: Int.max_value(), period_count: 20_000 })
  _ = checked_reports(Shape { values: :scattered, top_size: 100, period_count: 50_000 })
  _ = checked_reports(Shape { values: :regulars, top_size: 1000, period_count: 50_000 })
  _ = checked_reports(Shape {
    values: :scattered,
    top_size: 3000,
    period_count: 10_000,
    period_length: 6000,
  })
}
