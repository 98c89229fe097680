// Answers a batch of questions about slices of one list, by Mo's algorithm. The ranges are
// reordered so that a single window, updated item by item, travels a short way between them.

pub module

import ./src/common
import ./src/dated
import ./src/distinct
import ./src/growing
import ./src/period
import ./src/period_plans
import ./src/range
import ./src/report
import ./src/sliding
import ./src/tracked { Reading, Tracked, are_answers_of }
import ./src/window { stays_within }

// `Range(start, end)` asks about `items[start..end]`.
pub type Range = range.Range

// The failure for a range that runs backward, or reaches outside the list.
pub type BadRange = range.BadRange

// The end of the window that's changing, `:front` or `:back`.
pub type Side = tracked.Side

// `Plan(items.size, ranges)` says what `answer` will cost before any item is touched.
pub type Plan = sliding.Plan

// The same, for a summary that can only grow and be copied.
pub type GrowingPlan = growing.GrowingPlan

// A `value`, and its `count` in a range.
pub type Common<Item> = common.Common<Item>

// `DatedLog(rows, row => row.day)` puts rows in order of date, and answers questions about periods.
pub type DatedLog<Row, Date: Ordered + Owned + Copy> = dated.DatedLog<Row, Date>

// `Period(first, last)` asks about the rows with those dates, and all between.
pub type Period<Date> = period.Period<Date>

// The failure for a period that has a NaN in a date, or whose first date is after its last.
pub type BadPeriod<Date> = period.BadPeriod<Date>

// A period's `row_count`, `distinct_count`, `regular_count` and `top` values.
pub type Report<Value> = report.Report<Value>

// The failure for a report's `top_size` below 0, or its `min_dates` below 1.
pub type BadReportOption = report.BadReportOption

// What a dated log's `plan` and `growing_plan` return.
pub type PeriodPlan<Row> = period_plans.PeriodPlan<Row>
pub type GrowingPeriodPlan<Row> = period_plans.GrowingPeriodPlan<Row>

// Returns an answer for each range, in the order asked. `empty` is the summary of no items, and
// `remove` has to undo `add`.
//
// Items come and go at both ends of the window, so the answer mustn't depend on their order. If it
// does, use `Plan.answer`, which says which end is changing.
pub fn answer<Item, Summary: Owned, Answer: Owned, E>(
  items: [Item],
  ranges: [Range],
  take empty: Summary,
  add: fn(edit Summary, Item) fails E,
  remove: fn(edit Summary, Item) fails E,
  read: fn(Summary) -> Answer fails E,
) -> List<Answer> fails BadRange | E {
  claim if E is nothing { succeeds == range.all_fit(ranges, items.size) }

  // A guard's proof only follows short claims, so the size has one of its own.
  claim if succeeds { result.size == ranges.size }

  // The first bad range is refused before any of the caller's functions is called.
  claim if not range.all_fit(ranges, items.size) {
    fails BadRange(bad) and bad.is_first_in(ranges, items.size) and Plan.answer never called
  }

  // Answers are in the order asked, and each was read once, from just its own slice.
  claim if succeeds {
    any Plan.readings<Item, Summary, Answer> returned readings {
      are_readings_of_ranges(readings, items, ranges) and are_answers_of(result, readings)
    }
  }

  claim if succeeds { Tracked.read.calls.size == ranges.size }

  // It makes exactly the moves that a plan would tell of beforehand.
  claim if succeeds {
    Plan(items.size, ranges) returns planned
      and Tracked.add.calls.size == planned.additions
      and Tracked.remove.calls.size == planned.removals
  }

  // The summary only ever holds items of one range.
  claim before Tracked<Item, Summary>.add(grown, item) {
    any asked in ranges { stays_within(grown, item, items, asked.start, asked.end) }
  }

  Plan(items.size, ranges).answer(
    items,
    empty,
    (edit summary, item, _) => add(edit summary, item),
    (edit summary, item, _) => remove(edit summary, item),
    read,
  )
}

// Like `answer`, for a summary that can't undo an addition, such as a maximum. It may make as
// many copies of the summary as there are ranges, so it suits one that's cheap to copy.
//
// If the answer depends on the order of the items, use `GrowingPlan.answer`.
pub fn answer_growing<Item, Summary: Owned + Copy, Answer: Owned, E>(
  items: [Item],
  ranges: [Range],
  empty: Summary,
  add: fn(edit Summary, Item) fails E,
  read: fn(Summary) -> Answer fails E,
) -> List<Answer> fails BadRange | E {
  claim if E is nothing { succeeds == range.all_fit(ranges, items.size) }
  claim if succeeds { result.size == ranges.size }

  // The first bad range is refused before any of the caller's functions is called.
  claim if not range.all_fit(ranges, items.size) {
    fails BadRange(bad) and bad.is_first_in(ranges, items.size) and GrowingPlan.answer never called
  }

  // Answers are in the order asked, and each was read once, from just its own slice.
  claim if succeeds {
    any GrowingPlan.readings<Item, Summary, Answer> returned readings {
      are_readings_of_ranges(readings, items, ranges) and are_answers_of(result, readings)
    }
  }

  claim if succeeds { Tracked.read.calls.size == ranges.size }

  // It makes exactly the additions that a plan would tell of beforehand.
  claim if succeeds {
    GrowingPlan(items.size, ranges) returns planned and Tracked.add.calls.size == planned.additions
  }

  // The summary only ever holds items of one range.
  claim before Tracked<Item, Summary>.add(grown, item) {
    any asked in ranges { stays_within(grown, item, items, asked.start, asked.end) }
  }

  // It makes at most q copies, and keeps at most log2(q) of them waiting.
  claim if succeeds { growing.copies_made() <= ranges.size }
  claim before growing.Branch<Item, Summary>.save(_, waiting) {
    1 << (waiting.size + 1) <= ranges.size
  }

  plan = GrowingPlan(items.size, ranges)
  plan.answer(items, empty, (edit summary, item, _) => add(edit summary, item), read)
}

// Returns the number of different values in each range, in the order asked.
pub fn distinct_counts<Item: Key + Copy>(items: [Item], ranges: [Range]) -> List<Int>
    fails BadRange {
  claim never panics
  claim succeeds == range.all_fit(ranges, items.size)
  claim if fails bad { bad.is_first_in(ranges, items.size) }
  claim if succeeds { result.size == ranges.size }
  claim if succeeds {
    every i, asked in ranges {
      result[i] == distinct.distinct_count(items[asked.start..asked.end])
    }
  }

  distinct.distinct_counts(items, range.check_ranges(ranges, items.size))
}

// Returns the most common value in each range, in the order asked, or none for an empty range. If
// several values tie, it's the smallest of them.
pub fn most_common<Item: Key + Ordered + Copy>(
  items: [Item],
  ranges: [Range],
) -> List<Common<Item>?> fails BadRange {
  claim never panics
  claim succeeds == range.all_fit(ranges, items.size)
  claim if fails bad { bad.is_first_in(ranges, items.size) }
  claim if succeeds { result.size == ranges.size }
  claim if succeeds {
    every i, asked in ranges {
      common.is_answer_for(result[i], items[asked.start..asked.end])
    }
  }

  common.most_common(items, range.check_ranges(ranges, items.size))
}

// There's a reading for each range, made while the summary held that slice and nothing else.
spec fn are_readings_of_ranges<Item, Answer: Owned>(
  readings: [Reading<Item, Answer>],
  items: [Item],
  ranges: [Range],
) -> Bool {
  readings.size == ranges.size and range.all_fit(ranges, items.size) and every i, asked in ranges {
    identical(readings[i].held.items, items[asked.start..asked.end])
  }
}
