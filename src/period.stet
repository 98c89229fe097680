// The stretches of time that a caller asks a dated log about.

import ./dates { is_nan_free }

// The dates from `first` to `last`, including both.
pub data Period<Date> { first: Date, last: Date }

pub fn Period.new(take first: Date, take last: Date) -> Period<Date> { Period { first, last } }

// The period at `index` in a batch has a NaN in a date, or its first date after its last.
pub data BadPeriod<Date> { index: Size, period: Period<Date> }

pub BadPeriod<Date: Shown + Equal> is Shown {
  fn text(self) -> Text {
    fault = if @period.has_nan() { "has a NaN" } else { "runs backward" }
    "period {@index} is {@period.first} to {@period.last}, which {fault}"
  }
}

fn Period.has_nan<Date: Equal>(self) -> Bool { dates.has_nan(@first) or dates.has_nan(@last) }

// Neither date has a NaN in it, and it runs forward.
spec fn is_good<Date: Ordered>(period: Period<Date>) -> Bool {
  is_nan_free(period.first) and is_nan_free(period.last) and period.first <= period.last
}

pub spec fn all_are_good<Date: Ordered>(periods: [Period<Date>]) -> Bool {
  every period in periods { is_good(period) }
}

// It names the batch's first bad period.
pub spec fn BadPeriod.is_first_in<Date: Ordered>(self, periods: [Period<Date>]) -> Bool {
  @index < periods.size
    and identical(periods[@index], @period)
    and all_are_good(periods[..@index])
    and not is_good(@period)
}

// Fails at the first period that has a NaN or runs backward.
pub fn check_periods<Date: Ordered + Owned + Copy>(periods: [Period<Date>]) fails BadPeriod<Date> {
  claim succeeds == all_are_good(periods)
  claim if fails bad { bad.is_first_in(periods) }

  for index, period in periods {
    if period.has_nan() or period.first > period.last { fail BadPeriod { index, period } }
  }
}
