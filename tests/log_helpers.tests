// The logs, periods and checks that the tests of a dated log share.

import mo { Common, DatedLog, Period, Report }
import /src/helpers { Day, Recorder }

pub data Visit { day: Int, visitor: Text, minutes: Int }

pub fn visits_of(given: [(Int, Str, Int)]) -> List<Visit> {
  given.map(((day, visitor, minutes)) => Visit { day, visitor, minutes })
}

pub fn sample_log() -> DatedLog<Visit, Int> {
  given = [
    (3, "Cy", 40),
    (1, "Bo", 12),
    (1, "Ann", 5),
    (7, "Di", 9),
    (3, "Ann", 8),
    (1, "Bo", 4),
    (2, "Ann", 3),
    (6, "Di", 2),
    (1, "Bo", 1),
  ]

  DatedLog(visits_of(given), visit => visit.day)
}

pub fn short_log() -> DatedLog<Visit, Int> {
  given = [(3, "Cy", 40), (1, "Bo", 12), (1, "Ann", 5), (2, "Ann", 3), (6, "Di", 2)]
  DatedLog(visits_of(given), visit => visit.day)
}

pub fn periods_from(picks: [(Day, Day)]) -> List<Period<Int>> {
  picks.map(((a, b)) => Period<Int>(min(a, b), max(a, b)))
}

pub fn report_of<Value: Copy>(
  row_count: Int,
  distinct_count: Int,
  regular_count: Int,
  top: [(Value, Size)],
) -> Report<Value> {
  counted = top.map(((value, count)) => Common { value, count })
  Report { row_count, distinct_count, regular_count, top: counted }
}

// Runs both kinds of plan, and expects the same rows of each, in just the moves that it told of.
pub fn rows_by_plans<Row>(
  log: DatedLog<Row, Int>,
  periods: [Period<Int>],
  number: pure fn(Row) -> Int,
) -> List<List<Int>> {
  sliding = log.plan(periods)
  var additions = 0, removals = 0
  slid = sliding.answer(
    Recorder {},
    (edit recorder, row, side) => {
      additions += 1
      recorder.add(number(row), side)
    },
    (edit recorder, row, side) => {
      removals += 1
      recorder.remove(number(row), side)
    },
    recorder => recorder.contents(),
  )

  expect (additions, removals) == (sliding.additions, sliding.removals)

  growing = log.growing_plan(periods)
  additions = 0
  grown = growing.answer(
    Recorder {},
    (edit recorder, row, side) => {
      additions += 1
      recorder.add(number(row), side)
    },
    recorder => recorder.contents(),
  )

  expect additions == growing.additions and grown == slid
  slid
}

fn never_read<Given>(_given: Given) -> Int { panic("a refused batch read something") }
fn never_moved<Row>(edit _summary: Int, _row: Row) { panic("a refused batch moved a row") }

// Tries each of the calls by period on a batch that should be refused, with functions that panic if
// they're called. A report is also tried with a bad `top_size`, since a bad period comes first.
pub fn each_call<Row, Date: Ordered + Owned + Copy>(
  log: DatedLog<Row, Date>,
  periods: [Period<Date>],
) {
  match each(0..7) {
    0 => _ = log.report(periods, never_read, top_size: each(2, -1), min_dates: 2)
    1 => _ = log.distinct_counts(periods, never_read)
    2 => _ = log.most_common(periods, never_read)
    3 => _ = log.answer(periods, 0, never_moved, never_moved, never_read)
    4 => _ = log.answer_growing(periods, 0, never_moved, never_read)
    5 => _ = log.plan(periods)
    else => _ = log.growing_plan(periods)
  }
}
