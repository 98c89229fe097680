// Takes in five million rows over a thousand nights, and compares the log, and the time that it
// took, with making it in one go.
//
// Both run on one core. It compares CPU times, so that other work on the machine doesn't count.

import mo { Common, DatedLog, Period, Report }
import unix

const night_count = 1000
const rows_a_night = 5000
const name_count = 1_000_000
const most_times_slower = 4

// Every row comes on its own day's night, or one in a hundred comes a day late.
type Arrival = on_time | some_late

data Visit { day: Int, visitor: Text }
data Wrong { what: Text }

fn cpu_time() -> Duration { 1us * (unix.Process.read_clock(:thread) / 1000) }

fn visit_at(row: Int, arrival: Arrival) -> Visit {
  is_late = arrival == :some_late and row % 100 == 0
  Visit { day: row / rows_a_night - Int(is_late), visitor: "v{row % name_count}" }
}

fn checked_log(arrival: Arrival) -> DatedLog<Visit, Int> {
  var log = DatedLog(List<Visit>(), visit => visit.day), nightly = 0s
  for night in 0..night_count {
    visits = List.filled_by(rows_a_night, row => visit_at(night * rows_a_night + row, arrival))
    start = cpu_time()
    log.add(visits, visit => visit.day)
    nightly += cpu_time() - start
  }

  visits = List.filled_by(night_count * rows_a_night, row => visit_at(row, arrival))
  start = cpu_time()
  whole = DatedLog(visits, visit => visit.day)
  at_once = cpu_time() - start

  Console.print("{arrival}: {nightly.ms()} ms by night, {at_once.ms()} ms in one go")
  if log.rows != whole.rows { fail Wrong { what: "the rows for {arrival}" } }
  if nightly > at_once * most_times_slower { fail Wrong { what: "the time for {arrival}" } }

  log
}

fn report_of(row_count: Int, regular_count: Int, names: Str, count: Size) -> Report<Text> {
  top = names.words().map(name => Common<Text> { value: name, count })
  Report { row_count, distinct_count: name_count, regular_count, top }
}

fn main() {
  periods = [Period(0, 999), Period(700, 999)]
  reports = checked_log(:on_time).report(periods, visit => visit.visitor, top_size: 3, min_dates: 2)
  expected = [
    report_of(5_000_000, 1_000_000, "v0 v1 v10", 5),
    report_of(1_500_000, 500_000, "v500000 v500001 v500002", 2),
  ]

  if reports != expected { fail Wrong { what: "the reports" } }
  _ = checked_log(:some_late)
}
