// Finds each period's rows.

part of dated

// The span has each row that's dated within the period, and no other.
spec fn DatedLog.is_span_of(self, span: Span, period: Period<Date>) -> Bool {
  span.end <= @rows.size and every at, date in @dates {
    (span.start <= at < span.end) == (is_nan_free(date) and period.first <= date <= period.last)
  }
}

spec fn DatedLog.are_spans_of(self, spans: [Span], periods: [Period<Date>]) -> Bool {
  spans.size == periods.size and every i, span in spans { @is_span_of(span, periods[i]) }
}

// Returns where each period's rows are.
fn DatedLog.spans_of(self, periods: [Period<Date>]) -> List<Span> fails BadPeriod<Date> {
  claim never panics
  claim succeeds == all_are_good(periods)
  claim if fails bad { bad.is_first_in(periods) }

  // A guard's proof only follows short claims, so the size has one of its own.
  claim if succeeds { result.size == periods.size }
  claim if succeeds { @are_spans_of(result, periods) }

  check_periods(periods)

  dates = @dates[..@dates.partition_point(date => not has_nan(date))]
  periods.map(period => Span {
    start: dates.partition_point(date => date < period.first),
    end: dates.partition_point(date => date <= period.last),
  })
}
