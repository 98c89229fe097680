// Adding rows to a log.

import mo { Common, DatedLog, Period, Report }
import random
import /src/helpers { Day }
import ./log_helpers { Visit, periods_from, report_of, rows_by_plans, short_log, visits_of }

const night: List<Visit> = visits_of([(5, "Bo", 6), (4, "Di", 7), (4, "Bo", 20)])

fn day_of(visit: Visit) -> Int { visit.day }

fn first_days() -> DatedLog<Visit, Int> {
  DatedLog(visits_of([(1, "Bo", 12), (1, "Ann", 5), (2, "Ann", 3), (3, "Cy", 40)]), day_of)
}

fn minutes(log: DatedLog<Visit, Int>) -> List<Int> { log.rows.map(visit => visit.minutes) }

fn visitors(log: DatedLog<Visit, Int>, periods: [Period<Int>]) -> List<Report<Text>> {
  log.report(periods, visit => visit.visitor, top_size: 2, min_dates: 2)
}

test "new rows go at the end in order of date, and only later reports see them" {
  var log = first_days()
  earlier = visitors(log, [Period(1, 5)])
  log.add(night, day_of)
  expect minutes(log) == [12, 5, 3, 40, 7, 20, 6]
  expect visitors(log, [Period(1, 5), Period(4, 5), Period(1, 3)]) == [
    report_of<Text>(7, 4, 2, [("Bo", 3), ("Ann", 2)]),
    report_of<Text>(3, 2, 1, [("Bo", 2), ("Di", 1)]),
    report_of<Text>(4, 3, 1, [("Ann", 2), ("Bo", 1)]),
  ]

  expect earlier == [report_of<Text>(4, 3, 1, [("Ann", 2), ("Bo", 1)])]
}

test "every kind of batch and plan sees the new rows" {
  var log = first_days()
  log.add(night, day_of)
  batch = [Period(3, 4), Period(5, 9), Period(1, 2)]
  totals = log.answer(
    batch,
    empty: 0,
    add: (edit total, visit) => { total += visit.minutes },
    remove: (edit total, visit) => { total -= visit.minutes },
    read: total => total,
  )

  longest = log.answer_growing(
    batch,
    empty: 0,
    add: (edit most, visit) => { most = max(most, visit.minutes) },
    read: most => most,
  )

  expect totals == [67, 6, 20] and longest == [40, 6, 12]
  expect log.distinct_counts(batch, visit => visit.visitor) == [3, 1, 2]
  expect log.most_common(batch, visit => visit.visitor) == [
    Common<Text> { value: "Bo", count: 1 },
    Common<Text> { value: "Bo", count: 1 },
    Common<Text> { value: "Ann", count: 2 },
  ]

  expected: List<List<Int>> = [[40, 7, 20], [6], [12, 5, 3]]
  expect rows_by_plans(log, batch, visit => visit.minutes) == expected
}

test "there may be no new rows, and one that's just like another is a row of its own" {
  var log = first_days(), asked = 0
  log.add([], _ => panic("a date was asked for"))
  expect log.rows == first_days().rows

  log.add(visits_of([(4, "Di", 7), (4, "Di", 7)]), visit => {
    asked += 1
    visit.day
  })

  expect asked == 2
  expect visitors(log, [Period(4, 4)]) == [report_of<Text>(2, 1, 0, [("Di", 2)])]
}

test "a date is asked for once for each new row in the order given, even if old rows move" {
  var log = first_days(), asked = List<Visit>()
  given = night + visits_of([(each(0, 9), "Ed", 1)])
  log.add(given, visit => {
    asked.push(visit)
    visit.day
  })

  expect asked == given
}

data Undated { visitor: Text }

fn day_unless_ed(visit: Visit) -> Int {
  if visit.visitor == "Ed" { fail Undated { visitor: visit.visitor } }
  visit.day
}

test "if getting a date fails, that's passed on and none of the list is added" {
  var log = first_days()
  given = visits_of([(4, "Di", 7), (5, "Ed", 1), (6, "Bo", 2)])
  expect log.add(given, day_unless_ed) fails Undated { visitor: "Ed" }
  expect minutes(log) == [12, 5, 3, 40]
  expect visitors(log, [Period(4, 9)]) == [report_of<Text>(0, 0, 0, [])]

  log.add(visits_of([(4, "Di", 7)]), day_unless_ed)
  expect visitors(log, [Period(4, 9)]) == [report_of<Text>(1, 1, 0, [("Di", 1)])]
}

test "the log may start empty, and dates may be text" {
  var log = DatedLog(List<(Text, Text)>(), row => row.0)
  log.add([("2026-02-28", "Ann")], row => row.0)
  log.add([("2026-03-01", "Bo"), ("2026-03-01", "Ann")], row => row.0)
  expect log.report([Period<Text>("2026-02-01", "2026-03-31")], row => row.1, 2, 2)
    == [report_of<Text>(3, 2, 1, [("Ann", 2), ("Bo", 1)])]
}

test "a late row goes in at its date, after the old rows of that date" {
  var log = first_days()
  log.add(visits_of([(4, "Di", 7), (3, "Bo", 8), (1, "Cy", 9), (0, "Ed", 1)]), day_of)
  expect minutes(log) == [1, 12, 5, 9, 3, 40, 8, 7]
  expect visitors(log, [Period(0, 1), Period(1, 3), Period(4, 9)]) == [
    report_of<Text>(4, 4, 0, [("Ann", 1), ("Bo", 1)]),
    report_of<Text>(6, 3, 3, [("Ann", 2), ("Bo", 2)]),
    report_of<Text>(1, 1, 0, [("Di", 1)]),
  ]
}

test "a copy may be given the log's own rows, and the log doesn't change" {
  log = short_log()
  var doubled = copy log
  doubled.add(log.rows, day_of)
  expect minutes(doubled) == [12, 5, 12, 5, 3, 3, 40, 40, 2, 2]
  expect visitors(doubled, [Period(1, 6)]) == [report_of<Text>(10, 4, 1, [("Ann", 4), ("Bo", 2)])]
  expect minutes(log) == [12, 5, 3, 40, 2]
  expect visitors(log, [Period(1, 6)]) == [report_of<Text>(5, 4, 1, [("Ann", 2), ("Bo", 1)])]
}

test "a date whose rows come on two nights is still one date" {
  var log = first_days()
  log.add(visits_of([(3, "Cy", 40)]), day_of)
  expect visitors(log, [Period(3, 9)]) == [report_of<Text>(2, 1, 0, [("Cy", 2)])]
}

test "a period has just its own rows, whichever night they came" (
  nights: List<List<Day>>,
  picks: List<(Day, Day)>,
) {
  // A row is its place in `days`.
  var log = DatedLog(List<Int>(), at => at), days = List<Day>()
  for new_days in nights {
    rows = List.filled_by(new_days.size, offset => days.size + offset)
    days.extend(new_days)
    log.add(rows, at => Int(days[at]))
  }

  in_order = List.filled_by(days.size, at => at).sorted_by(at => (days[at], at))
  periods = periods_from(picks)
  expect log.rows == in_order
  expect rows_by_plans(log, periods, at => at)
    == periods.map(period => in_order.filter(at => period.first <= days[at] <= period.last))
}

test "rows dated NaN stay last in the order given, and in no period" {
  nan = 0.0 / 0.0
  dates = [(2.0, nan), (1.0, 0.0), (0.0, nan), (3.0, 0.0), (nan, 0.0), (0.0, 0.0)]
  rows = List.filled_by(dates.size, at => at)
  old_count = each(0..=6)
  var log = DatedLog(copy rows[..old_count], at => dates[at])
  log.add(copy rows[old_count..], at => dates[at])
  expect log.rows == [5, 1, 3, 0, 2, 4]
  expect log.distinct_counts([Period((0.0, 0.0), (9.0, 0.0))], at => at) == [3]
}

test "however late its rows come, a log is the one that they'd make at once" (seed: u8) {
  var rng = random.new(seed)
  (day_count, most_a_night) = (1 + rng.below(40), 1 + rng.below(60))
  hours = [-0.0, 0.0, 1.0, 0.0 / 0.0]
  var log = DatedLog(List<Int>(), _ => (0, 0.0)), dates = List<(Int, F64)>()
  for _ in 0..8 {
    // A night's rows are on a few days, so they go in at a few places, near together or far apart.
    days = List.filled_by(1 + rng.below(5), _ => rng.below(day_count))
    rows = List.filled_by(rng.below(most_a_night + 1), offset => dates.size + offset)
    for _ in rows {
      dates.push((days[rng.below(days.size)], hours[rng.below(hours.size)]))
    }

    log.add(rows, at => dates[at])
  }

  whole = DatedLog(List.filled_by(dates.size, at => at), at => dates[at])
  periods = List.filled_by(day_count, day => Period((day, 0.0), (day, 0.5)))
  expect log.rows == whole.rows
  expect log.report(periods, at => at, 2, 1) == whole.report(periods, at => at, 2, 1)
}

test "a new row may be borrowed" {
  var log = DatedLog("ccc a".words().list(), word => word.size)
  more: Text = "dddd bb"
  log.add(more.words().list(), word => word.size)
  expect log.rows == ["a", "bb", "ccc", "dddd"]
}
