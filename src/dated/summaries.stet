// The calls by period that take a caller's own summary, and their plans.

part of dated

// Says what `answer` will cost before any row is touched.
pub fn DatedLog.plan(self, periods: [Period<Date>]) -> PeriodPlan<Row> fails BadPeriod<Date> {
  from self
  claim never panics except [too_many_moves, "deep recursion"]
  claim succeeds == all_are_good(periods)
  claim if fails bad { bad.is_first_in(periods) }
  claim if succeeds { result.period_count() == periods.size }
  claim if succeeds {
    identical(result.rows, @rows) and @are_spans_of(result.spans(), periods)
  }

  // It never adds more rows than starting each period from scratch would.
  claim if succeeds { result.additions <= total_size(result.spans()) }

  PeriodPlan(@rows, @spans_of(periods))
}

// The same, for `answer_growing`.
pub fn DatedLog.growing_plan(self, periods: [Period<Date>]) -> GrowingPeriodPlan<Row>
    fails BadPeriod<Date> {
  from self
  claim never panics except [too_many_moves]
  claim succeeds == all_are_good(periods)
  claim if fails bad { bad.is_first_in(periods) }
  claim if succeeds { result.period_count() == periods.size }
  claim if succeeds {
    identical(result.rows, @rows) and @are_spans_of(result.spans(), periods)
  }

  // It never adds more rows than starting each period from scratch would.
  claim if succeeds { result.additions <= total_size(result.spans()) }

  GrowingPeriodPlan(@rows, @spans_of(periods))
}

// Returns an answer for each period, in the order asked. `empty` is the summary of no rows, and
// `remove` has to undo `add`.
//
// Rows come and go at both ends of the window, so the answer mustn't depend on their order. If it
// does, use `plan`, whose `answer` says which end is changing.
pub fn DatedLog.answer<Row, Date, Summary: Owned, Answer: Owned, E>(
  self,
  periods: [Period<Date>],
  take empty: Summary,
  add: fn(edit Summary, Row) fails E,
  remove: fn(edit Summary, Row) fails E,
  read: fn(Summary) -> Answer fails E,
) -> List<Answer> fails BadPeriod<Date> | E {
  claim if E is nothing { succeeds == all_are_good(periods) }

  // A guard's proof only follows short claims, so the size has one of its own.
  claim if succeeds { result.size == periods.size }

  // The first bad period is refused before any of the caller's functions is called.
  claim if not all_are_good(periods) {
    fails BadPeriod(bad) and bad.is_first_in(periods) and PeriodPlan.answer never called
  }

  // Answers are in the order asked, and each was read once, from just its own rows.
  claim if succeeds {
    @plan(periods) returns planned
      and any sliding.Plan.readings<Row, Summary, Answer> returned readings {
        are_readings_of_spans(readings, @rows, planned.spans()) and are_answers_of(result, readings)
      }
  }

  claim if succeeds { Tracked.read.calls.size == periods.size }

  // It makes exactly the moves that a plan would tell of beforehand.
  claim if succeeds {
    @plan(periods) returns planned
      and Tracked.add.calls.size == planned.additions
      and Tracked.remove.calls.size == planned.removals
  }

  // The summary only ever holds rows of one period.
  claim before Tracked<Row, Summary>.add(grown, row) {
    @spans_of(periods) returns spans
      and any span in spans { stays_within(grown, row, @rows, span.start, span.end) }
  }

  @plan(periods).answer(
    empty,
    (edit summary, row, _) => add(edit summary, row),
    (edit summary, row, _) => remove(edit summary, row),
    read,
  )
}

// Like `answer`, for a summary that can't undo an addition, such as a maximum. It may make as many
// copies of the summary as there are periods, so it suits one that's cheap to copy.
//
// If the answer depends on the order of the rows, use `growing_plan`.
pub fn DatedLog.answer_growing<Row, Date, Summary: Owned + Copy, Answer: Owned, E>(
  self,
  periods: [Period<Date>],
  empty: Summary,
  add: fn(edit Summary, Row) fails E,
  read: fn(Summary) -> Answer fails E,
) -> List<Answer> fails BadPeriod<Date> | E {
  claim if E is nothing { succeeds == all_are_good(periods) }
  claim if succeeds { result.size == periods.size }

  // The first bad period is refused before any of the caller's functions is called.
  claim if not all_are_good(periods) {
    fails BadPeriod(bad) and bad.is_first_in(periods) and GrowingPeriodPlan.answer never called
  }

  // Answers are in the order asked, and each was read once, from just its own rows.
  claim if succeeds {
    @growing_plan(periods) returns planned
      and any growing.GrowingPlan.readings<Row, Summary, Answer> returned readings {
        are_readings_of_spans(readings, @rows, planned.spans()) and are_answers_of(result, readings)
      }
  }

  claim if succeeds { Tracked.read.calls.size == periods.size }

  // It makes exactly the moves that a plan would tell of beforehand.
  claim if succeeds {
    @growing_plan(periods) returns planned and Tracked.add.calls.size == planned.additions
  }

  // The summary only ever holds rows of one period.
  claim before Tracked<Row, Summary>.add(grown, row) {
    @spans_of(periods) returns spans
      and any span in spans { stays_within(grown, row, @rows, span.start, span.end) }
  }

  // It makes at most q copies, and keeps at most log2(q) of them waiting.
  claim if succeeds { growing.copies_made() <= periods.size }
  claim before growing.Branch<Row, Summary>.save(_, waiting) {
    1 << (waiting.size + 1) <= periods.size
  }

  @growing_plan(periods).answer(empty, (edit summary, row, _) => add(edit summary, row), read)
}
