// Takes in rows night by night, compares the log with the one made in one go, and times the adds.
//
// It all runs on one core and compares CPU times, so that other work on the machine doesn't count.
// A log has five million rows, but one with old dates has a million unless the argument is `full`.

import mo { DatedLog, Period }
import /test/helpers/measuring { Counts, Timer, check, expect_report, is_full, names }

const all_nights = 1000
const rows_a_night = 5000
const name_count = 1_000_000

// What the adds are timed against: making the log in one go, or shifting two plain lists by one
// insertion a night at the front.
type Baseline = one_go | plain_lists

table Arrival        | baseline: Baseline | most_times_slower: Int {
  on_time            | :one_go            | 4
  some_late          | :one_go            | 4
  broken_clock       | :plain_lists       | 2
  broken_clocks      | :plain_lists       | 2
  newest_first       | :plain_lists       | 2
  newest_first_split | :plain_lists       | 2
  shuffled_days      | :plain_lists       | 2
  scattered          | :plain_lists       | 4
}

data Visit { day: Int, visitor: Text }

fn day_of(row: Int, arrival: Arrival) -> Int {
  night = row / rows_a_night
  match arrival {
    :on_time => night
    // One row in a hundred comes a day late.
    :some_late => night - Int(row % 100 == 0)
    // One row a night is dated day 0.
    :broken_clock => if row % rows_a_night == 0 { 0 } else { night }
    // Five are, each with its own day from 0 to 4.
    :broken_clocks => if row % rows_a_night < 5 { row % rows_a_night } else { night }
    :newest_first => 999 - night
    // Each day's rows come on two nights.
    :newest_first_split => 999 - (row + rows_a_night / 2) / rows_a_night
    :shuffled_days => night * 377 % 1000
    // One row in ten has any earlier day, so the old rows shift by many amounts.
    :scattered => if row % 10 == 0 { row * 7919 % 10_007 % (night + 1) } else { night }
  }
}

fn visits_from(first: Int, count: Size, arrival: Arrival) -> List<Visit> {
  List.filled_by(count, offset => {
    Visit { day: day_of(first + offset, arrival), visitor: "v{(first + offset) % name_count}" }
  })
}

data PlainLists { rows: List<Visit> = [], dates: List<Int> = [], elapsed: Duration = 0s }

fn PlainLists.put_in_front(edit self, visits: [Visit]) {
  (rows, dates) = (copy visits, visits.map(visit => visit.day))
  start = Timer.cpu.now()
  @rows.replace_range(0, 0, rows)
  @dates.replace_range(0, 0, dates)
  @elapsed += Timer.cpu.now() - start
}

fn checked_log(arrival: Arrival, night_count: Size) -> DatedLog<Visit, Int> {
  var log = DatedLog(List<Visit>(), visit => visit.day), adding = 0s, plain = PlainLists {}
  for night in 0..night_count {
    visits = visits_from(night * rows_a_night, rows_a_night, arrival)

    // The plain lists and the log take turns, so that a busy spell slows both.
    if arrival.baseline is :plain_lists { plain.put_in_front(visits) }
    start = Timer.cpu.now()
    log.add(visits, visit => visit.day)
    adding += Timer.cpu.now() - start
  }

  visits = visits_from(0, night_count * rows_a_night, arrival)
  start = Timer.cpu.now()
  whole = DatedLog(visits, visit => visit.day)
  baseline = match arrival.baseline {
    :one_go => Timer.cpu.now() - start
    :plain_lists => plain.elapsed
  }

  Console.print("{arrival}: {adding.ms()} ms, against {baseline.ms()} ms for {arrival.baseline}")
  check(log.rows.size == night_count * rows_a_night, "the number of rows for {arrival}")
  check(log.rows == whole.rows, "the rows for {arrival}")
  check(adding <= baseline * arrival.most_times_slower, "the time for {arrival}")
  log
}

// A report that's known for a log of all the nights. Its top three each have `count` rows.
data Known { period: Period<Int>, counts: Counts, top: Str, count: Size }

fn Known.new(period: Period<Int>, counts: (Int, Int, Int), top: Str, count: Size) -> Known {
  (rows, distinct, regulars) = counts
  Known { period, counts: Counts { rows, distinct, regulars, top: 3 }, top, count }
}

fn known_reports(arrival: Arrival) -> List<Known> {
  match arrival {
    :on_time => [
      Known(Period(0, 999), (5_000_000, 1_000_000, 1_000_000), "v0 v1 v10", 5),
      Known(Period(700, 999), (1_500_000, 1_000_000, 500_000), "v500000 v500001 v500002", 2),
    ]
    :broken_clock => [
      Known(Period(0, 0), (5999, 5199, 0), "v0 v10000 v100000", 5),
      Known(Period(1, 999), (4_994_001, 999_800, 999_800), "v100001 v100002 v100003", 5),
    ]
    :newest_first => [
      Known(Period(0, 299), (1_500_000, 1_000_000, 500_000), "v500000 v500001 v500002", 2),
    ]
    else => []
  }
}

fn check_reports(log: DatedLog<Visit, Int>, expected: [Known]) {
  periods = expected.map(known => known.period)
  reports = log.report(periods, visit => visit.visitor, top_size: 3, min_dates: 2)
  check(reports.size == expected.size, "the number of reports")
  for i, known in expected {
    expect_report(reports[i], known.counts, names(known.top), known.count)
  }
}

fn main() {
  for arrival in Arrival.all {
    has_all_nights = is_full() or arrival.baseline is :one_go
    log = checked_log(arrival, if has_all_nights { all_nights } else { all_nights / 5 })
    if has_all_nights { check_reports(log, known_reports(arrival)) }
  }
}
