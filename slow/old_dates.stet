// Takes in rows with old dates night by night, and compares the log with the one made in one go.
// The adds are timed against shifting two plain lists by one insertion a night at the front.
//
// The two take turns on one core, and it compares CPU times, so that other work on the machine
// doesn't count. It has a million rows, or with the argument `full`, five million.

import mo { Common, DatedLog, Period, Report }
import unix

const rows_a_night = 5000
const name_count = 1_000_000

table Arrival        | most_times_slower: Int {
  broken_clock       | 2  // One row a night is dated day 0.
  broken_clocks      | 2  // Five are, each with its own day from 0 to 4.
  newest_first       | 2
  newest_first_split | 2  // Each day's rows come on two nights.
  shuffled_days      | 2
  scattered          | 4  // One row in ten has any earlier day, so the old rows shift by many amounts.
}

data Visit { day: Int, visitor: Text }
data Wrong { what: Text }

fn cpu_time() -> Duration { 1us * (unix.Process.read_clock(:thread) / 1000) }

fn day_of(row: Int, arrival: Arrival) -> Int {
  night = row / rows_a_night
  match arrival {
    :broken_clock => if row % rows_a_night == 0 { 0 } else { night }
    :broken_clocks => if row % rows_a_night < 5 { row % rows_a_night } else { night }
    :newest_first => 999 - night
    :newest_first_split => 999 - (row + rows_a_night / 2) / rows_a_night
    :shuffled_days => night * 377 % 1000
    :scattered => if row % 10 == 0 { row * 7919 % 10_007 % (night + 1) } else { night }
  }
}

fn visits_from(first: Int, count: Size, arrival: Arrival) -> List<Visit> {
  List.filled_by(count, offset => {
    Visit { day: day_of(first + offset, arrival), visitor: "v{(first + offset) % name_count}" }
  })
}

fn checked_log(arrival: Arrival, night_count: Size) -> DatedLog<Visit, Int> {
  var log = DatedLog(List<Visit>(), visit => visit.day), adding = 0s
  var plain_rows = List<Visit>(), plain_dates = List<Int>(), shifting = 0s
  for night in 0..night_count {
    visits = visits_from(night * rows_a_night, rows_a_night, arrival)
    (rows, dates) = (copy visits, visits.map(visit => visit.day))
    start = cpu_time()
    log.add(visits, visit => visit.day)
    added = cpu_time()
    plain_rows.replace_range(0, 0, rows)
    plain_dates.replace_range(0, 0, dates)
    adding += added - start
    shifting += cpu_time() - added
  }

  Console.print("{arrival}: {adding.ms()} ms to add, {shifting.ms()} ms to shift two plain lists")
  whole = DatedLog(visits_from(0, plain_dates.size, arrival), visit => visit.day)
  if log.rows != whole.rows or log.rows.size != plain_rows.size {
    fail Wrong { what: "the rows for {arrival}" }
  }

  if adding > shifting * arrival.most_times_slower { fail Wrong { what: "the time for {arrival}" } }
  log
}

fn expect_report(
  log: DatedLog<Visit, Int>,
  period: Period<Int>,
  counts: (Int, Int, Int),
  names: Str,
  count: Size,
) {
  (row_count, distinct_count, regular_count) = counts
  top = names.words().map(name => Common<Text> { value: name, count })
  reports = log.report([period], visit => visit.visitor, top_size: 3, min_dates: 2)
  if reports != [Report { row_count, distinct_count, regular_count, top }] {
    fail Wrong { what: "the report on {period.first} to {period.last}" }
  }
}

fn main() {
  is_full = Env.args().any(word => word == "full")
  for arrival in Arrival.all {
    log = checked_log(arrival, if is_full { 1000 } else { 200 })
    if is_full and arrival == :broken_clock {
      expect_report(log, Period(0, 0), (5999, 5199, 0), "v0 v10000 v100000", 5)
      expect_report(
        log,
        Period(1, 999),
        (4_994_001, 999_800, 999_800),
        "v100001 v100002 v100003",
        5,
      )
    } else if is_full and arrival == :newest_first {
      expect_report(
        log,
        Period(0, 299),
        (1_500_000, 1_000_000, 500_000),
        "v500000 v500001 v500002",
        2,
      )
    }
  }
}
