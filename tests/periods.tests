// A caller's own summaries, by period.

import mo { BadPeriod, DatedLog, Period }
import /src/helpers { Day, positions }
import ./log_helpers { Visit, each_call, periods_from, rows_by_plans, sample_log, short_log }

const batch: List<Period<Int>> = [Period(1, 2), Period(3, 3), Period(8, 9)]

test "a sum slides over whole rows" {
  totals = sample_log().answer(
    batch,
    empty: 0,
    add: (edit total, visit) => { total += visit.minutes },
    remove: (edit total, visit) => { total -= visit.minutes },
    read: total => total,
  )

  expect totals == [25, 48, 0]
}

test "a maximum grows" {
  longest = sample_log().answer_growing(
    batch,
    empty: 0,
    add: (edit most, visit) => { most = max(most, visit.minutes) },
    read: most => most,
  )

  expect longest == [12, 40, 0]
}

test "a plan's summary sees the log's order" {
  expected: List<List<Int>> = [[12, 5, 4, 1, 3], [40, 8], []]
  expect rows_by_plans(sample_log(), batch, visit => visit.minutes) == expected
}

test "each answer is from just its period's rows" (days: List<Day>, picks: List<(Day, Day)>) {
  rows = positions(days.size)
  periods = periods_from(picks)
  expected = periods.map(period => {
    rows.filter(at => period.first <= days[at] <= period.last).sorted_by(at => (days[at], at))
  })

  expect rows_by_plans(DatedLog(rows, at => Int(days[at])), periods, at => at) == expected
}

test "a plan tells its size and cost, and can be run again for another summary" {
  log = short_log()
  periods = [Period(1, 3), Period(1, 2), Period(1, 3)]
  (sliding, growing) = (log.plan(periods), log.growing_plan(periods))
  expect (sliding.period_count(), sliding.additions, sliding.removals) == (3, 4, 0)
  expect (growing.period_count(), growing.additions) == (3, 4)

  totals = sliding.answer(
    0,
    (edit total, visit, _) => { total += visit.minutes },
    (edit total, visit, _) => { total -= visit.minutes },
    total => total,
  )

  counts = sliding.answer(
    0,
    (edit count, _, _) => { count += 1 },
    (edit count, _, _) => { count -= 1 },
    count => count,
  )

  expect totals == [60, 20, 60] and counts == [4, 3, 4]
}

test "a plan for no periods adds nothing" {
  log = short_log()
  (sliding, growing) = (log.plan([]), log.growing_plan([]))
  expect (sliding.period_count(), sliding.additions) == (0, 0)
  expect (growing.period_count(), growing.additions) == (0, 0)
}

type Backward = BadPeriod<Int>

test "every call refuses the first backward period, before any function is called" {
  periods = [each(Period(1, 2), Period(3, 3)), Period(5, 4), Period(9, 8)]
  expect each_call(sample_log(), periods) fails Backward {
    index: 1,
    period: Period { first: 5, last: 4 },
  }
}

data TooLong { minutes: Int }

fn check_length(visit: Visit) {
  if visit.minutes > 30 { fail TooLong { minutes: visit.minutes } }
}

test "a failure in a caller's function is passed on" {
  log = sample_log()
  expect log.answer(
    batch,
    (),
    (edit _, visit) => check_length(visit),
    (edit _, _) => {},
    _ => (),
  ) fails TooLong { minutes: 40 }
  expect log.answer_growing(
    batch,
    (),
    (edit _, visit) => check_length(visit),
    _ => (),
  ) fails TooLong { minutes: 40 }
  expect DatedLog(log.rows, visit => check_length(visit)) fails TooLong { minutes: 40 }
}

data CannotRemove {}

test "a failure to remove ends the batch, and is passed on" {
  var reads = 0
  expect short_log().answer(
    [Period(1, 1), Period(6, 6)],
    (),
    (edit _, _) => {},
    (edit _, _) => fail CannotRemove {},
    _ => { reads += 1 },
  ) fails CannotRemove {}
  expect reads == 1
}
