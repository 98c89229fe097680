// Plans for a batch of periods.
//
// Each borrows its log's rows. A plan for ranges runs on any list of the right size, so it would
// also take the rows in the order that they were given, and answer wrongly with no warning.

import ./growing { GrowingPlan }
import ./order { short_order }
import ./range { Span, total_size }
import ./route { are_readings_of_spans, too_many_moves }
import ./sliding { Plan }
import ./tracked { Side, Tracked, are_answers_of }
import ./window { stays_within }

// How a window will slide through the periods, and exactly how many rows it will add and remove.
pub type PeriodPlan<Row> {
  // Users hold a plan, so what's only for the package's claims is internal.
  internal readonly rows: [Row],
  plan: Plan,
  pub readonly additions: Int,
  pub readonly removals: Int,
}
  claim @plan.item_count() == @rows.size
  claim @additions == @plan.additions and @removals == @plan.removals

// The number of answers that it gives.
pub fn PeriodPlan.period_count(self) -> Size { @plan.range_count() }

// Where its periods' rows are, in the order asked.
internal spec fn PeriodPlan.spans(self) -> [Span] { @plan.spans() }

// It's internal so that an importer's release won't prove its `proved require` again.
internal fn PeriodPlan.new(rows: [Row], spans: [Span]) -> PeriodPlan<Row> {
  from rows
  proved require every span in spans { span.end <= rows.size }
  claim never panics except [too_many_moves, "deep recursion"]
  claim result.period_count() == spans.size
  claim identical(result.rows, rows) and result.spans() == spans
  claim result.additions <= total_size(spans)

  plan = Plan.of_spans(rows.size, spans, short_order(spans))
  PeriodPlan { rows, additions: plan.additions, removals: plan.removals, plan }
}

// Returns an answer for each period, in the order asked. `empty` is the summary of no rows. `add`
// and `remove` are told which end of the window is changing, so a summary may depend on the log's
// order. The front has the earlier rows.
pub fn PeriodPlan.answer<Row, Summary: Owned, Answer: Owned, E>(
  self,
  take empty: Summary,
  add: fn(edit Summary, Row, Side) fails E,
  remove: fn(edit Summary, Row, Side) fails E,
  read: fn(Summary) -> Answer fails E,
) -> List<Answer> fails E {
  // A guard's proof only follows short claims, so the size has one of its own.
  claim if succeeds { result.size == @period_count() }

  // Answers are in the order asked, and each was read once, from just its own rows.
  claim if succeeds {
    any Plan.readings<Row, Summary, Answer> returned readings {
      are_readings_of_spans(readings, @rows, @spans()) and are_answers_of(result, readings)
    }
  }

  claim if succeeds { Tracked.read.calls.size == @spans().size }

  // The plan's counts are exact.
  claim if succeeds { Tracked.add.calls.size == @additions }
  claim if succeeds { Tracked.remove.calls.size == @removals }

  // The summary only ever holds rows of one period.
  claim before Tracked<Row, Summary>.add(grown, row) {
    any span in @spans() { stays_within(grown, row, @rows, span.start, span.end) }
  }

  @plan.answer(@rows, empty, add, remove, read)
}

// How the periods will be answered with no removals, and exactly how many rows that will add.
pub type GrowingPeriodPlan<Row> {
  internal readonly rows: [Row],
  plan: GrowingPlan,
  pub readonly additions: Int,
}
  claim @plan.item_count() == @rows.size and @additions == @plan.additions

pub fn GrowingPeriodPlan.period_count(self) -> Size { @plan.range_count() }

internal spec fn GrowingPeriodPlan.spans(self) -> [Span] { @plan.spans() }

internal fn GrowingPeriodPlan.new(rows: [Row], spans: [Span]) -> GrowingPeriodPlan<Row> {
  from rows
  proved require every span in spans { span.end <= rows.size }
  claim never panics except [too_many_moves]
  claim result.period_count() == spans.size
  claim identical(result.rows, rows) and result.spans() == spans
  claim result.additions <= total_size(spans)

  plan = GrowingPlan.of_spans(rows.size, spans)
  GrowingPeriodPlan { rows, additions: plan.additions, plan }
}

// Like a PeriodPlan's `answer`, but it copies the summary, at most once for each period, and never
// removes a row.
pub fn GrowingPeriodPlan.answer<Row, Summary: Owned + Copy, Answer: Owned, E>(
  self,
  empty: Summary,
  add: fn(edit Summary, Row, Side) fails E,
  read: fn(Summary) -> Answer fails E,
) -> List<Answer> fails E {
  claim if succeeds { result.size == @period_count() }

  // Answers are in the order asked, and each was read once, from just its own rows.
  claim if succeeds {
    any GrowingPlan.readings<Row, Summary, Answer> returned readings {
      are_readings_of_spans(readings, @rows, @spans()) and are_answers_of(result, readings)
    }
  }

  claim if succeeds { Tracked.read.calls.size == @spans().size }

  // The plan's count is exact.
  claim if succeeds { Tracked.add.calls.size == @additions }

  // The summary only ever holds rows of one period.
  claim before Tracked<Row, Summary>.add(grown, row) {
    any span in @spans() { stays_within(grown, row, @rows, span.start, span.end) }
  }

  // It makes at most q copies, and keeps at most log2(q) of them waiting.
  claim if succeeds { growing.copies_made() <= @spans().size }
  claim before growing.Branch<Row, Summary>.save(_, waiting) {
    1 << (waiting.size + 1) <= @spans().size
  }

  @plan.answer(@rows, empty, add, read)
}
