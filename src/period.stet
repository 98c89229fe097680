// The stretches of time that a caller asks a dated log about.

// The dates from `first` to `last`, including both.
pub data Period<Date> { first: Date, last: Date }

pub fn Period.new(take first: Date, take last: Date) -> Period<Date> { Period { first, last } }

// The period at `index` in a batch has its first date after its last.
pub data BadPeriod<Date> { index: Size, period: Period<Date> }

pub BadPeriod<Date: Shown> is Shown {
  fn text(self) -> Text {
    "period {@index} is {@period.first} to {@period.last}, which runs backward"
  }
}

// Fails at the first period that runs backward.
pub fn check_periods<Date: Ordered + Owned + Copy>(periods: [Period<Date>]) fails BadPeriod<Date> {
  for index, period in periods {
    // Unlike `first > last`, this also refuses a float that's NaN.
    if not (period.first <= period.last) { fail BadPeriod { index, period } }
  }
}
