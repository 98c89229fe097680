// Makes a log of five million rows with a million names, and reports on fifty thousand periods of
// it with a top ten. It prints how long that took, and compares a sample with reports from scratch.
//
// The gate runs it beside other scripts, so its times mean little there. The argument `full` adds
// other crowds, dates and lengths of period, and holds each to the time limit.

import mo { Common, DatedLog, Period, Report }
import random
import ./helpers/measuring { Counts, Timer, check, expect_report, is_full, names }

const row_count = 5_000_000
const name_count = 1_000_000
const period_count = 50_000
const sample_step = 12_499
const time_limit = 10s

// Who makes the visits: each name in turn, anyone at all, the kth name in proportion to 1/k, or one
// name for four rows in five.
type Crowd = in_turn | even | skewed | single

data Shape { crowd: Crowd, day_count: Int, longest: Int }
data Visit { day: Int, visitor: Text }

fn visitor(crowd: Crowd, row: Int, edit rng: random.Rng) -> Int {
  // Everyone comes at least once.
  if row < name_count { return row }
  match crowd {
    :in_turn => row % name_count
    :even => rng.below(name_count)
    :skewed => F64(name_count).pow(rng.float()).to_int_clamped(1, name_count) * 7919 % name_count
    :single => 999_999
  }
}

fn from_scratch(visits: [Visit], period: Period<Int>) -> Report<Text> {
  var seen = Map<Str, Sightings>(), rows = 0
  for visit in visits {
    if not (period.first <= visit.day <= period.last) { continue }
    rows += 1
    edit sightings = seen.get_or_insert(visit.visitor[..], Sightings { first_day: visit.day })
    sightings.count += 1
    if visit.day != sightings.first_day { sightings.is_regular = true }
  }

  ranked = seen.map((name, sightings) => (-sightings.count, name)).sorted()
  Report {
    row_count: rows,
    distinct_count: seen.size,
    regular_count: seen.count((_, sightings) => sightings.is_regular),
    top: ranked.first_items(10).map(((count, name)) => Common<Text> { value: name, count: -count }),
  }
}

data Sightings { first_day: Int, count: Int = 0, is_regular: Bool = false }

// The first two periods are always days 0 to 1095 and 0 to 364.
fn checked_reports(shape: Shape) -> List<Report<Text>> {
  var rng = random.new(1)
  visits = List.filled_by(row_count, row => {
    Visit { day: row % shape.day_count, visitor: "v{visitor(shape.crowd, row, edit rng)}" }
  })

  drawn = List.filled_by(period_count - 2, _ => {
    days = 1 + rng.below(shape.longest)
    first = rng.below(shape.day_count - days + 1)
    Period<Int>(first, first + days - 1)
  })

  periods = [Period(0, 1095), Period(0, 364)] + drawn
  start = Timer.wall.now()
  log = DatedLog(visits, visit => visit.day)
  reports = log.report(periods, visit => visit.visitor, top_size: 10, min_dates: 2)
  elapsed = Timer.wall.now() - start
  Console.print("{shape}: {elapsed.ms()} ms")
  if is_full() { check(elapsed <= time_limit, "the time for {shape}") }

  for index in 2..periods.size by sample_step {
    check(reports[index] == from_scratch(visits, periods[index]), "report {index} for {shape}")
  }

  reports
}

fn main() {
  reports = checked_reports(Shape { crowd: :in_turn, day_count: 1096, longest: 1096 })
  expect_report(
    reports[0],
    Counts { rows: 5_000_000, distinct: 1_000_000, regulars: 1_000_000, top: 10 },
    names("v0 v1 v10 v100 v1000 v10000 v100000 v100001 v100002 v100003"),
    5,
  )
  expect_report(
    reports[1],
    Counts { rows: 1_665_178, distinct: 1_000_000, regulars: 665_178, top: 10 },
    names("v0 v1 v10 v100 v1000 v100000 v100001 v100002 v100003 v100004"),
    2,
  )

  _ = checked_reports(Shape { crowd: :skewed, day_count: 1096, longest: 1096 })
  if not is_full() { return }

  for crowd in Crowd.all {
    for day_count in [1096, 4_999_999] {
      for longest in [day_count, day_count / 30, day_count / 1000] {
        _ = checked_reports(Shape { crowd, day_count, longest })
      }
    }
  }
}
