// This file is only here for its proofs, and the package's users can't import it.
//
// A function that takes closures is proved for those that the package passes it. Nothing calls
// these, so they stand for a user who may pass any functions, including ones that fail.

import ./mo { BadPeriod, BadRange, BadReportOption, DatedLog, GrowingPlan, Period, Plan, Range }

pub fn answer_with_any_functions<E>(
  items: [Int],
  ranges: [Range],
  empty: Int,
  add: fn(edit Int, Int) fails E,
  remove: fn(edit Int, Int) fails E,
  read: fn(Int) -> Int fails E,
) -> List<Int> fails BadRange | E {
  claim if succeeds { result.size == ranges.size }

  mo.answer(items, ranges, empty, add, remove, read)
}

pub fn grow_with_any_functions<E>(
  items: [Int],
  ranges: [Range],
  empty: Int,
  add: fn(edit Int, Int) fails E,
  read: fn(Int) -> Int fails E,
) -> List<Int> fails BadRange | E {
  claim if succeeds { result.size == ranges.size }

  mo.answer_growing(items, ranges, empty, add, read)
}

// With functions that can't panic, running a plan on a list of its size can't either.
pub fn slide_without_a_panic(plan: Plan, items: [Int]) -> List<Int> {
  proved require items.size == plan.item_count()
  claim never panics

  plan.answer(
    items,
    0,
    (edit sum, item, _) => { sum +%= item },
    (edit sum, item, _) => { sum -%= item },
    sum => sum,
  )
}

pub fn grow_without_a_panic(plan: GrowingPlan, items: [Int]) -> List<Int> {
  proved require items.size == plan.item_count()
  claim never panics

  plan.answer(items, 0, (edit top, item, _) => { top = max(top, item) }, top => top)
}

// The ready-made calls are proved for the types that they're given here, whatever the demo uses.
pub fn ready_made_answers(numbers: [Int], names: [Text], ranges: [Range]) fails BadRange {
  _ = (mo.distinct_counts(numbers, ranges), mo.most_common(numbers, ranges))
  _ = (mo.distinct_counts(names, ranges), mo.most_common(names, ranges))
}

// A log is proved for integers, text and floats as its dates, and for a date of two parts. A NaN in
// the second part can go unseen by `<`, which stops at the first part that differs.
pub fn logs_with_any_dates<E>(
  rows: List<Int>,
  day: fn(Int) -> Int fails E,
  text: fn(Int) -> Text fails E,
  time: fn(Int) -> F64 fails E,
  day_and_hour: fn(Int) -> (Int, F64) fails E,
) fails E {
  _ = (DatedLog(rows, day), DatedLog(rows, text), DatedLog(rows, time))
  _ = DatedLog(rows, day_and_hour)
}

pub fn adding_with_any_dates<E>(
  edit logs: (
    DatedLog<Int, Int>,
    DatedLog<Int, Text>,
    DatedLog<Int, F64>,
    DatedLog<Int, (Int, F64)>,
  ),
  rows: List<Int>,
  day: fn(Int) -> Int fails E,
  text: fn(Int) -> Text fails E,
  time: fn(Int) -> F64 fails E,
  day_and_hour: fn(Int) -> (Int, F64) fails E,
) fails E {
  logs.0.add(rows, day)
  logs.1.add(rows, text)
  logs.2.add(rows, time)
  logs.3.add(rows, day_and_hour)
}

pub fn periods_with_any_functions<E>(
  log: DatedLog<Int, Int>,
  periods: [Period<Int>],
  empty: Int,
  add: fn(edit Int, Int) fails E,
  remove: fn(edit Int, Int) fails E,
  read: fn(Int) -> Int fails E,
) fails BadPeriod<Int> | E {
  _ = log.answer(periods, empty, add, remove, read)
  _ = log.answer_growing(periods, empty, add, read)
}

pub fn ready_made_by_period<E>(
  log: DatedLog<Int, Int>,
  periods: [Period<Int>],
  number: fn(Int) -> Int fails E,
  name: fn(Int) -> Text fails E,
) fails BadPeriod<Int> | E {
  _ = (log.distinct_counts(periods, number), log.most_common(periods, number))
  _ = (log.distinct_counts(periods, name), log.most_common(periods, name))
}

pub fn reports_by_day<E>(
  log: DatedLog<Int, Int>,
  periods: [Period<Int>],
  name: fn(Int) -> Text fails E,
  top_size: Int,
  min_dates: Int,
) fails BadPeriod<Int> | BadReportOption | E {
  _ = log.report(periods, name, top_size, min_dates)
}

pub fn reports_by_text<E>(
  log: DatedLog<Int, Text>,
  periods: [Period<Text>],
  number: fn(Int) -> Int fails E,
  top_size: Int,
  min_dates: Int,
) fails BadPeriod<Text> | BadReportOption | E {
  _ = log.report(periods, number, top_size, min_dates)
}

pub fn reports_by_time<E>(
  log: DatedLog<Int, F64>,
  periods: [Period<F64>],
  number: fn(Int) -> Int fails E,
  top_size: Int,
  min_dates: Int,
) fails BadPeriod<F64> | BadReportOption | E {
  _ = log.report(periods, number, top_size, min_dates)
}

pub fn reports_by_day_and_hour<E>(
  log: DatedLog<Int, (Int, F64)>,
  periods: [Period<(Int, F64)>],
  number: fn(Int) -> Int fails E,
  top_size: Int,
  min_dates: Int,
) fails BadPeriod<(Int, F64)> | BadReportOption | E {
  _ = log.report(periods, number, top_size, min_dates)
}

// With functions that can't panic, nor can making a log, adding to it or its ready-made answers.
pub fn periods_without_a_panic(
  rows: List<(Int, Int)>,
  new_rows: List<(Int, Int)>,
  periods: [Period<Int>],
  top_size: Int,
  min_dates: Int,
) fails BadPeriod<Int> | BadReportOption {
  claim never panics except ["deep recursion"]

  var log = DatedLog(rows, row => row.0)
  log.add(new_rows, row => row.0)
  _ = (log.distinct_counts(periods, row => row.1), log.most_common(periods, row => row.1))
  _ = log.report(periods, row => row.1, top_size, min_dates)
}
