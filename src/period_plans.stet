// Plans for a batch of periods.
//
// Each borrows its log's rows. A plan for ranges runs on any list of the right size, so it would
// also take the rows in the order that they were given, and answer wrongly with no warning.

import ./growing { GrowingPlan }
import ./order { short_order }
import ./range { Span }
import ./sliding { Plan }
import ./tracked { Side }

// How a window will slide through the periods, and exactly how many rows it will add and remove.
pub type PeriodPlan<Row> {
  rows: [Row],
  plan: Plan,
  pub readonly additions: Int,
  pub readonly removals: Int,
}

internal fn PeriodPlan.new(rows: [Row], spans: [Span]) -> PeriodPlan<Row> {
  from rows
  proved require every span in spans { span.end <= rows.size }

  plan = Plan.along(rows.size, spans, short_order(spans))
  PeriodPlan { rows, additions: plan.additions, removals: plan.removals, plan }
}

// Returns an answer for each period, in the order asked. `empty` is the summary of no rows. `add`
// and `remove` are told which end of the window is changing, so a summary may depend on the log's
// order. The front has the earlier rows.
pub fn PeriodPlan.answer<Row, Summary: Owned, Answer: Owned, E>(
  self,
  take empty: Summary,
  add: fn(edit Summary, Row, Side) fails E,
  remove: fn(edit Summary, Row, Side) fails E,
  read: fn(Summary) -> Answer fails E,
) -> List<Answer> fails E {
  @plan.answer(@rows, empty, add, remove, read)
}

// How the periods will be answered with no removals, and exactly how many rows that will add.
pub type GrowingPeriodPlan<Row> { rows: [Row], plan: GrowingPlan, pub readonly additions: Int }

internal fn GrowingPeriodPlan.new(rows: [Row], spans: [Span]) -> GrowingPeriodPlan<Row> {
  from rows
  proved require every span in spans { span.end <= rows.size }

  plan = GrowingPlan.of_spans(rows.size, spans)
  GrowingPeriodPlan { rows, additions: plan.additions, plan }
}

// Like a PeriodPlan's `answer`, but it copies the summary, at most once for each period, and never
// removes a row.
pub fn GrowingPeriodPlan.answer<Row, Summary: Owned + Copy, Answer: Owned, E>(
  self,
  empty: Summary,
  add: fn(edit Summary, Row, Side) fails E,
  read: fn(Summary) -> Answer fails E,
) -> List<Answer> fails E {
  @plan.answer(@rows, empty, add, read)
}
