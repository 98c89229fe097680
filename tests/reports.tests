import mo { BadReportOption, DatedLog, Period, Report }
import random
import /src/helpers { Day }
import ./log_helpers { Visit, periods_from, report_of, sample_log, short_log }

fn visitors(periods: [Period<Int>], top_size: Int, min_dates: Int) -> List<Report<Text>> {
  sample_log().report(periods, visit => visit.visitor, top_size, min_dates)
}

test "each period of a batch gets its own report" {
  expect visitors([Period(3, 7), Period(1, 1), Period(4, 5), Period(0, 99)], 2, 2) == [
    report_of<Text>(4, 3, 1, [("Di", 2), ("Ann", 1)]),
    report_of<Text>(4, 2, 0, [("Bo", 3), ("Ann", 1)]),
    report_of<Text>(0, 0, 0, []),
    report_of<Text>(9, 4, 2, [("Ann", 3), ("Bo", 3)]),
  ]
}

test "a huge top lists every value" {
  expect visitors([Period(1, 7)], each(1_000_000_000_000, Int.max_value()), 1)
    == [report_of<Text>(9, 4, 4, [("Ann", 3), ("Bo", 3), ("Di", 2), ("Cy", 1)])]
}

test "a top may be empty, and many rows on one date are one date" {
  expect visitors([Period(1, 7), Period(2, 7)], 0, 3)
    == [report_of<Text>(9, 4, 1, []), report_of<Text>(5, 3, 0, [])]
  expect visitors([Period(1, 7)], 0, Int.max_value()) == [report_of<Text>(9, 4, 0, [])]
}

test "any part of a row may be the value, and a tie at the cut goes to the smallest" {
  expect sample_log().report([Period(3, 7)], visit => visit.minutes, 2, 2)
    == [report_of<Int>(4, 4, 0, [(2, 1), (8, 1)])]
}

test "dates may be text, and a log or a batch may be empty" {
  rows: List<(Text, Text)> = [("2026-03-01", "Ann"), ("2026-02-28", "Ann"), ("2026-01-31", "Bo")]
  log = DatedLog(rows, row => row.0)
  periods = [Period<Text>("2026-02-01", "2026-03-01")]
  expect log.report(periods, row => row.1, 2, 2) == [report_of<Text>(2, 1, 1, [("Ann", 2)])]
  expect log.report([], row => row.1, 2, 2).is_empty()
  expect DatedLog(List<(Text, Text)>(), row => row.0).report(periods, row => row.1, 2, 2)
    == [report_of<Text>(0, 0, 0, [])]
}

data Unknown {}

fn no_value(_visit: Visit) -> Int { fail Unknown {} }

test "a bad option is refused before any value is asked for" {
  log = sample_log()
  periods = List.filled(each(0, 1), Period(1, 7))
  expect log.report(periods, no_value, -1, 1) fails BadReportOption.top_size(-1)
  expect log.report(periods, no_value, 0, 0) fails BadReportOption.min_dates(0)
  expect log.report([Period(1, 7)], no_value, 0, 1) fails Unknown {}
}

fn refusal(top_size: Int, min_dates: Int) -> Text {
  _ = short_log().report([Period(1, 6)], visit => visit.visitor, top_size, min_dates) catch bad {
    return "{bad}"
  }

  panic("the options weren't refused")
}

test "a bad option's text names it, and top_size comes first" {
  expect refusal(-1, 0) == "top_size is -1, but has to be at least 0"
  expect refusal(2, 0) == "min_dates is 0, but has to be at least 1"
}

test "zero and minus zero are one date" {
  rows: List<(F64, Text)> = [(0.0, "Ann"), (-0.0, "Ann"), (1.0, "Bo"), (-0.0, "Bo")]
  periods = [Period(0.0, -0.0), Period(0.0, 1.0)]
  expect DatedLog(rows, row => row.0).report(periods, row => row.1, 2, 2) == [
    report_of<Text>(3, 2, 0, [("Ann", 2), ("Bo", 1)]),
    report_of<Text>(4, 2, 1, [("Ann", 2), ("Bo", 2)]),
  ]
}

// One value with two rows, and then a run of values with one each.
fn pair_then_run(pair: Int, first: Int, top_size: Size) -> List<(Int, Size)> {
  List.filled_by(top_size, place => if place == 0 { (pair, 2) } else { (first + place - 1, 1) })
}

// These sizes reach both the sorting of a short period and the shortlist.
test "a top of ten or eleven is right for a short period and a long one" {
  top_size = each(10, 11)
  rows = List.filled_by(10_000, day => (Int(day), if day == 19 { 9999 } else { 9999 - day }))
  periods = [Period(0, 19), Period(0, 9999)]
  expect DatedLog(rows, row => row.0).report(periods, row => row.1, top_size, 2) == [
    report_of(20, 19, 1, pair_then_run(9999, 9981, top_size)),
    report_of(10_000, 9999, 1, pair_then_run(9999, 0, top_size)),
  ]
}

// Counts a period's rows, which are each a day and a value, with no help from the package.
fn from_scratch(
  rows: [(Int, Int)],
  period: Period<Int>,
  top_size: Int,
  min_dates: Int,
) -> Report<Int> {
  within = rows.filter(row => period.first <= row.0 <= period.last)
  var days = Map<Int, List<Int>>()
  for (day, value) in within { days.get_or_insert(value, []).push(day) }
  ranked = days.map((value, seen) => (value, Size(seen.size))).sorted_by(top => (-top.1, top.0))
  regular_count = days.count((_, seen) => Set.of(seen).size >= min_dates)
  report_of(within.size, days.size, regular_count, ranked[..min(top_size, ranked.size)])
}

fn check_batch(rows: [(Int, Int)], periods: [Period<Int>], top_size: Int, min_dates: Int) {
  expect DatedLog(rows, row => row.0).report(periods, row => row.1, top_size, min_dates)
    == periods.map(period => from_scratch(rows, period, top_size, min_dates))
}

test "reports equal those from scratch" (rows: List<(Day, Day)>, picks: List<(Day, Day)>) {
  plain_rows = rows.map(row => (Int(row.0), Int(row.1)))
  check_batch(plain_rows, periods_from(picks), each(0, 1, 3, 99), each(1, 2, 3))
}

test "they do in a larger batch too, with few days or many, and few values or many" {
  (day_count, value_count) = (each(8, 400), each(3, 150))
  var rng = random.new(1)
  rows = List.filled_by(400, _ => {
    (Int(rng.below(day_count)), Int(rng.below(rng.below(value_count) + 1)))
  })

  periods = List.filled_by(40, _ => {
    first = rng.below(day_count)
    Period<Int>(first, first + rng.below(rng.below(day_count) + 1))
  })

  check_batch(rows, periods, each(4, 1000), 3)
}
