// Keeps a caller's rows in order of date, so that each period's rows are a slice.

part proofs/dated

import ./common { Common }
import ./covered { Covered }
import ./dates { has_nan, is_nan_free }
import ./distinct
import ./growing
import ./insertion { insert_all }
import ./late { late_places }
import ./period { BadPeriod, Period, all_are_good, check_periods }
import ./period_plans { GrowingPeriodPlan, PeriodPlan }
import ./range { Span, total_size }
import ./regulars { are_in_order, has_whole_dates }
import ./report { BadReportOption, Options, Report, reports }
import ./route { are_readings_of, too_many_moves }
import ./sliding
import ./tracked { Tracked, are_answers_of }
import ./window { stays_within }

// `rows` are in order of date, and those of one date are in the order given.
pub type DatedLog<Row, Date: Ordered + Owned + Copy> {
  pub readonly rows: List<Row>,
  dates: List<Date>,
  // Where each row was among those that were given. After `add`, those are the rows that the log
  // had, and then the new ones.
  sources: ProofOnly<List<Int>>,
}
  claim @dates.size == @rows.size
  // A date with a NaN in it is sorted last, and is in no period.
  claim every j, later in @dates {
    not is_nan_free(later)
      or every earlier in @dates[..j] { is_nan_free(earlier) and earlier <= later }
  }

// The rows may be in any order. `date` is called once for each, in the order given.
pub fn DatedLog.new<Row, Date, E>(
  take rows: List<Row>,
  date: fn(Row) -> Date fails E,
) -> DatedLog<Row, Date> fails E {
  // Every row is kept once, with its own date, and rows of one date stay in the order given.
  claim if succeeds { is_gathered(result.rows, old rows, result.sources) }
  claim if succeeds {
    every at, row in result.rows { date(row) returns own and identical(result.dates[at], own) }
  }

  claim if succeeds { result.keeps_ties() }

  var entries = List<Entry<Row, Date>>()
  for at, row in take rows {
    invariant entries.size == at and every done, entry in entries {
      entry.source == done
        and identical(entry.row, (old rows)[done])
        and identical(entry.date, date(entry.row))
    }

    entries.push(Entry { date: date(row), row, source: proof_only(at) })
  }

  spec given = entries
  entries.sort_by(entry => entry.date)
  spec by_date = entries
  var sorted_rows = List<Row>(), dates = List<Date>()
  for at, entry in take entries {
    invariant identical(sorted_rows, by_date[..at].map(done => done.row))

    dates.push(take entry.date)
    sorted_rows.push(take entry.row)
  }

  sources: ProofOnly<List<Int>> = proof_only(by_date.map(entry => Int(entry.source)))
  prove given.map(entry => Int(entry.source)) == range_list(0, given.size)
  prove is_permutation(sources, range_list(0, given.size))
  DatedLog { rows: sorted_rows, dates, sources }
}

// A row with its date, and its place among those that were given.
data Entry<Row, Date> { date: Date, row: Row, source: ProofOnly<Int> }

// Rows of one date are in the order given, and so are all those whose dates have a NaN.
spec fn DatedLog.keeps_ties(self) -> Bool {
  @sources.size == @rows.size and every j in 0..@rows.size {
    every i in 0..j {
      if @dates[i] == @dates[j] or not is_nan_free(@dates[i]) { @sources[i] < @sources[j] }
    }
  }
}

// Adds rows, which may be in any order. Each goes after all the old rows that aren't dated later,
// so they're at the end unless they came late. `date` is called once for each new row, in the order
// given, and if it fails, none is added.
//
// It only moves the old rows that are dated after a new one.
pub fn DatedLog.add<Row, Date, E>(edit self, take rows: List<Row>, date: fn(Row) -> Date fails E)
    fails E {
  claim if E is nothing { succeeds }
  claim if fails { identical(self, old self) }

  // Every row, old or new, is kept once with its own date. Rows of one date are the old ones in
  // their order, and then the new ones in the order given.
  claim if succeeds { @rows.size == old @rows.size + old rows.size }
  claim if succeeds {
    is_gathered(@rows, old @rows + old rows, @sources) and @keeps_ties()
  }

  claim if succeeds {
    every at, source in @sources {
      if source < old @rows.size { identical(@dates[at], (old @dates)[source]) }
    }
  }

  claim if succeeds {
    every at, row in @rows {
      if @sources[at] >= old @rows.size { date(row) returns own and identical(@dates[at], own) }
    }
  }

  // All that can fail comes before the log is touched.
  added = DatedLog(rows, date)
  spec sorted = added
  spec places = sources_after(@rows.size, added.sources)
  proof gathered_after(@rows, added.rows, old rows, added.sources)
  @merge(added)
  prove every at, source in @sources {
    if source < old @rows.size {
      places[source] == source and identical(@dates[at], (old @dates)[source])
    } else {
      places[source] >= old @rows.size
        and identical(@rows[at], sorted.rows[source - old @rows.size])
        and identical(@dates[at], sorted.dates[source - old @rows.size])
    }
  }

  proof gathered_twice(@rows, old @rows + sorted.rows, old @rows + old rows, @sources, places)
  @sources = proof_only(@sources.map(source => places[source]))
}

fn DatedLog.merge(edit self, take added: DatedLog<Row, Date>) {
  spec rows = old @rows + old added.rows
  spec dates = old @dates + old added.dates

  claim never panics
  claim @rows.size == old @rows.size + old added.rows.size
  claim is_gathered(@rows, rows, @sources) and is_gathered(@dates, dates, @sources)
  claim @keeps_ties()

  places = late_places(@dates, added.dates)
  proof insertion.each_goes_in_once(@rows.size, added.rows.size, places)
  @sources = proof_only(insertion.sources_for(@rows.size, added.rows.size, places))
  insert_all(edit @dates, take added.dates, places)
  insert_all(edit @rows, take added.rows, places)
}

// The span has each row that's dated within the period, and no other.
spec fn DatedLog.is_span_of(self, span: Span, period: Period<Date>) -> Bool {
  span.end <= @rows.size and every at, date in @dates {
    (span.start <= at < span.end) == (is_nan_free(date) and period.first <= date <= period.last)
  }
}

spec fn DatedLog.are_spans_of(self, spans: [Span], periods: [Period<Date>]) -> Bool {
  spans.size == periods.size and every i, span in spans { @is_span_of(span, periods[i]) }
}

// Returns where each period's rows are.
fn DatedLog.spans_of(self, periods: [Period<Date>]) -> List<Span> fails BadPeriod<Date> {
  claim never panics
  claim succeeds == all_are_good(periods)
  claim if fails bad { bad.is_first_in(periods) }
  claim if succeeds { result.size == periods.size }
  claim if succeeds { @are_spans_of(result, periods) }

  check_periods(periods)

  dates = @dates[..@dates.partition_point(date => not has_nan(date))]
  periods.map(period => Span {
    start: dates.partition_point(date => date < period.first),
    end: dates.partition_point(date => date <= period.last),
  })
}

// Says what `answer` will cost before any row is touched.
pub fn DatedLog.plan(self, periods: [Period<Date>]) -> PeriodPlan<Row> fails BadPeriod<Date> {
  from self
  claim never panics except [too_many_moves, "deep recursion"]
  claim succeeds == all_are_good(periods)
  claim if fails bad { bad.is_first_in(periods) }
  claim if succeeds { result.period_count() == periods.size }
  claim if succeeds {
    identical(result.rows, @rows) and @are_spans_of(result.spans(), periods)
  }

  // It never adds more rows than starting each period from scratch would.
  claim if succeeds { result.additions <= total_size(result.spans()) }

  PeriodPlan(@rows, @spans_of(periods))
}

// The same, for `answer_growing`.
pub fn DatedLog.growing_plan(self, periods: [Period<Date>]) -> GrowingPeriodPlan<Row>
    fails BadPeriod<Date> {
  from self
  claim never panics except [too_many_moves]
  claim succeeds == all_are_good(periods)
  claim if fails bad { bad.is_first_in(periods) }
  claim if succeeds { result.period_count() == periods.size }
  claim if succeeds {
    identical(result.rows, @rows) and @are_spans_of(result.spans(), periods)
  }

  // It never adds more rows than starting each period from scratch would.
  claim if succeeds { result.additions <= total_size(result.spans()) }

  GrowingPeriodPlan(@rows, @spans_of(periods))
}

// Returns an answer for each period, in the order asked. `empty` is the summary of no rows, and
// `remove` has to undo `add`.
//
// Rows come and go at both ends of the window, so the answer mustn't depend on their order. If it
// does, use `plan`, whose `answer` says which end is changing.
pub fn DatedLog.answer<Row, Date, Summary: Owned, Answer: Owned, E>(
  self,
  periods: [Period<Date>],
  take empty: Summary,
  add: fn(edit Summary, Row) fails E,
  remove: fn(edit Summary, Row) fails E,
  read: fn(Summary) -> Answer fails E,
) -> List<Answer> fails BadPeriod<Date> | E {
  claim if E is nothing { succeeds == all_are_good(periods) }
  claim if succeeds { result.size == periods.size }

  // The first bad period is refused before any of the caller's functions is called.
  claim if not all_are_good(periods) {
    fails BadPeriod(bad) and bad.is_first_in(periods) and PeriodPlan.answer never called
  }

  // Answers are in the order asked, and each was read once, from just its own rows.
  claim if succeeds {
    @plan(periods) returns planned
      and any sliding.Plan.readings<Row, Summary, Answer> returned readings {
        are_readings_of(readings, @rows, planned.spans()) and are_answers_of(result, readings)
      }
  }

  claim if succeeds { Tracked.read.calls.size == periods.size }

  // It makes exactly the moves that a plan would tell of beforehand.
  claim if succeeds {
    @plan(periods) returns planned
      and Tracked.add.calls.size == planned.additions
      and Tracked.remove.calls.size == planned.removals
  }

  // The summary only ever holds rows of one period.
  claim before Tracked<Row, Summary>.add(grown, row) {
    @spans_of(periods) returns spans
      and any span in spans { stays_within(grown, row, @rows, span.start, span.end) }
  }

  @plan(periods).answer(
    empty,
    (edit summary, row, _) => add(edit summary, row),
    (edit summary, row, _) => remove(edit summary, row),
    read,
  )
}

// Like `answer`, for a summary that can't undo an addition, such as a maximum. It may make as many
// copies of the summary as there are periods, so it suits one that's cheap to copy.
//
// If the answer depends on the order of the rows, use `growing_plan`.
pub fn DatedLog.answer_growing<Row, Date, Summary: Owned + Copy, Answer: Owned, E>(
  self,
  periods: [Period<Date>],
  empty: Summary,
  add: fn(edit Summary, Row) fails E,
  read: fn(Summary) -> Answer fails E,
) -> List<Answer> fails BadPeriod<Date> | E {
  claim if E is nothing { succeeds == all_are_good(periods) }
  claim if succeeds { result.size == periods.size }

  // The first bad period is refused before any of the caller's functions is called.
  claim if not all_are_good(periods) {
    fails BadPeriod(bad) and bad.is_first_in(periods) and GrowingPeriodPlan.answer never called
  }

  // Answers are in the order asked, and each was read once, from just its own rows.
  claim if succeeds {
    @growing_plan(periods) returns planned
      and any growing.GrowingPlan.readings<Row, Summary, Answer> returned readings {
        are_readings_of(readings, @rows, planned.spans()) and are_answers_of(result, readings)
      }
  }

  claim if succeeds { Tracked.read.calls.size == periods.size }

  // It makes exactly the moves that a plan would tell of beforehand.
  claim if succeeds {
    @growing_plan(periods) returns planned and Tracked.add.calls.size == planned.additions
  }

  // The summary only ever holds rows of one period.
  claim before Tracked<Row, Summary>.add(grown, row) {
    @spans_of(periods) returns spans
      and any span in spans { stays_within(grown, row, @rows, span.start, span.end) }
  }

  // It makes at most q copies, and keeps at most log2(q) of them waiting.
  claim if succeeds { growing.copies_made() <= periods.size }
  claim before growing.Branch<Row, Summary>.save(_, waiting) {
    1 << (waiting.size + 1) <= periods.size
  }

  @growing_plan(periods).answer(empty, (edit summary, row, _) => add(edit summary, row), read)
}

// Returns the number of different values in each period, in the order asked. `value` is called once
// for each row that's in some period.
pub fn DatedLog.distinct_counts<Row, Date, Value: Key + Copy, E>(
  self,
  periods: [Period<Date>],
  value: fn(Row) -> Value fails E,
) -> List<Int> fails BadPeriod<Date> | E {
  claim if E is nothing { succeeds == all_are_good(periods) }
  claim if succeeds { result.size == periods.size }
  claim if not all_are_good(periods) {
    fails BadPeriod(bad) and bad.is_first_in(periods) and Covered.values never called
  }

  claim if succeeds {
    @spans_of(periods) returns spans and every i, span in spans {
      result[i] == distinct.distinct_count(@rows[span.start..span.end].map(row => value(row)))
    }
  }

  covered = Covered.by(@spans_of(periods))
  distinct.distinct_counts(covered.values(@rows, value), covered.spans)
}

// Returns the most common value in each period, in the order asked, or none if it has no rows. If
// several values tie, it's the smallest of them.
pub fn DatedLog.most_common<Row, Date, Value: Key + Ordered + Copy, E>(
  self,
  periods: [Period<Date>],
  value: fn(Row) -> Value fails E,
) -> List<Common<Value>?> fails BadPeriod<Date> | E {
  claim if E is nothing { succeeds == all_are_good(periods) }
  claim if succeeds { result.size == periods.size }
  claim if not all_are_good(periods) {
    fails BadPeriod(bad) and bad.is_first_in(periods) and Covered.values never called
  }

  claim if succeeds {
    @spans_of(periods) returns spans and every i, span in spans {
      common.is_answer_for(result[i], @rows[span.start..span.end].map(row => value(row)))
    }
  }

  covered = Covered.by(@spans_of(periods))
  common.most_common(covered.values(@rows, value), covered.spans)
}

// Returns a report on each period, in the order asked. Its regulars are the values that occur on at
// least `min_dates` different dates of the period, and its top has up to `top_size` values.
pub fn DatedLog.report<Row, Date, Value: Key + Ordered + Copy, E>(
  self,
  periods: [Period<Date>],
  value: fn(Row) -> Value fails E,
  top_size: Int,
  min_dates: Int,
) -> List<Report<Value>> fails BadPeriod<Date> | BadReportOption | E {
  spec is_valid = all_are_good(periods) and top_size >= 0 and min_dates >= 1

  claim if E is nothing { succeeds == is_valid }
  claim if succeeds { result.size == periods.size }
  claim if not is_valid { fails and Covered.values never called }
  claim if not all_are_good(periods) { fails BadPeriod(bad) and bad.is_first_in(periods) }
  claim if all_are_good(periods) and not is_valid { fails BadReportOption(_) }
  claim if succeeds {
    @spans_of(periods) returns spans and every i, span in spans {
      result[i].is_for(
        @rows[span.start..span.end].map(row => value(row)),
        @dates[span.start..span.end],
        top_size,
        min_dates,
      )
    }
  }

  covered = Covered.by(@spans_of(periods))
  options = Options(top_size, min_dates)
  values = covered.values(@rows, value)
  dates = covered.values(@dates, date => date)

  // These steps only make the proof quicker.
  prove are_in_order(dates) and every span in covered.spans { has_whole_dates(dates, span) }
  prove every i, span in covered.asked {
    identical(dates[covered.spans[i].start..covered.spans[i].end], @dates[span.start..span.end])
  }

  reports(values, dates, covered.spans, options)
}
