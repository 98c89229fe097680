// The calls by period that only need a value from each row.

part of dated

// Returns the number of different values in each period, in the order asked. `value` is called once
// for each row that's in some period.
pub fn DatedLog.distinct_counts<Row, Date, Value: Key + Copy, E>(
  self,
  periods: [Period<Date>],
  value: fn(Row) -> Value fails E,
) -> List<Int> fails BadPeriod<Date> | E {
  claim if E is nothing { succeeds == all_are_good(periods) }

  // A guard's proof only follows short claims, so the size has one of its own.
  claim if succeeds { result.size == periods.size }
  claim if not all_are_good(periods) {
    fails BadPeriod(bad) and bad.is_first_in(periods) and Covered.values never called
  }

  claim if succeeds {
    @spans_of(periods) returns spans and every i, span in spans {
      result[i] == distinct.distinct_count(@rows[span.start..span.end].map(row => value(row)))
    }
  }

  covered = Covered.by(@spans_of(periods))
  distinct.distinct_counts(covered.values(@rows, value), covered.spans)
}

// Returns the most common value in each period, in the order asked, or none if it has no rows. If
// several values tie, it's the smallest of them.
pub fn DatedLog.most_common<Row, Date, Value: Key + Ordered + Copy, E>(
  self,
  periods: [Period<Date>],
  value: fn(Row) -> Value fails E,
) -> List<Common<Value>?> fails BadPeriod<Date> | E {
  claim if E is nothing { succeeds == all_are_good(periods) }
  claim if succeeds { result.size == periods.size }
  claim if not all_are_good(periods) {
    fails BadPeriod(bad) and bad.is_first_in(periods) and Covered.values never called
  }

  claim if succeeds {
    @spans_of(periods) returns spans and every i, span in spans {
      common.is_answer_for(result[i], @rows[span.start..span.end].map(row => value(row)))
    }
  }

  covered = Covered.by(@spans_of(periods))
  common.most_common(covered.values(@rows, value), covered.spans)
}

// Returns a report on each period, in the order asked. Its regulars are the values that occur on at
// least `min_dates` different dates of the period, and its top has up to `top_size` values.
pub fn DatedLog.report<Row, Date, Value: Key + Ordered + Copy, E>(
  self,
  periods: [Period<Date>],
  value: fn(Row) -> Value fails E,
  top_size: Int,
  min_dates: Int,
) -> List<Report<Value>> fails BadPeriod<Date> | BadReportOption | E {
  spec is_valid = all_are_good(periods) and top_size >= 0 and min_dates >= 1

  claim if E is nothing { succeeds == is_valid }
  claim if succeeds { result.size == periods.size }
  claim if not is_valid { fails and Covered.values never called }
  claim if not all_are_good(periods) { fails BadPeriod(bad) and bad.is_first_in(periods) }
  claim if all_are_good(periods) and not is_valid { fails BadReportOption(_) }
  claim if succeeds {
    @spans_of(periods) returns spans and every i, span in spans {
      result[i].is_for(
        @rows[span.start..span.end].map(row => value(row)),
        @dates[span.start..span.end],
        top_size,
        min_dates,
      )
    }
  }

  covered = Covered.by(@spans_of(periods))
  options = Options(top_size, min_dates)
  values = covered.values(@rows, value)
  dates = covered.values(@dates, date => date)

  // These steps only make the proof quicker.
  prove are_in_order(dates) and every span in covered.spans { has_whole_dates(dates, span) }
  prove every i, span in covered.asked {
    identical(dates[covered.spans[i].start..covered.spans[i].end], @dates[span.start..span.end])
  }

  reports(values, dates, covered.spans, options)
}
