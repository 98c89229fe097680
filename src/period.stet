// The stretches of time that a caller asks a dated log about.

// The dates from `first` to `last`, including both.
pub data Period<Date> { first: Date, last: Date }

pub fn Period.new(take first: Date, take last: Date) -> Period<Date> { Period { first, last } }

// The period at `index` in a batch has its first date after its last.
pub data BadPeriod<Date> { index: Size, period: Period<Date> }

pub BadPeriod<Date: Shown> is Shown {
  fn text(self) -> Text {
    "period {@index} is {@period.first} to {@period.last}, which runs backward"
  }
}

pub spec fn all_run_forward<Date: Ordered>(periods: [Period<Date>]) -> Bool {
  every period in periods { period.first <= period.last }
}

// It names the batch's first period that runs backward.
pub spec fn BadPeriod.is_first_in<Date: Ordered>(self, periods: [Period<Date>]) -> Bool {
  @index < periods.size
    and identical(periods[@index], @period)
    and all_run_forward(periods[..@index])
    and not (@period.first <= @period.last)
}

// Fails at the first period that runs backward.
pub fn check_periods<Date: Ordered + Owned + Copy>(periods: [Period<Date>]) fails BadPeriod<Date> {
  claim succeeds == all_run_forward(periods)
  claim if fails bad { bad.is_first_in(periods) }

  for index, period in periods {
    // Unlike `first > last`, this also refuses a float that's NaN.
    if not (period.first <= period.last) { fail BadPeriod { index, period } }
  }
}
