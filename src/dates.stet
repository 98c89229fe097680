// How dates are ordered, when a date or any part of one may be a NaN.

// A date with a NaN anywhere in it isn't equal to itself. `<=` wouldn't do, since it stops at the
// first parts that differ.
pub fn has_nan<Date: Equal>(date: Date) -> Bool { date != date }

// The claims' own word for the opposite, so that a slip in `has_nan` can't change them too.
pub spec fn is_nan_free<Date: Equal>(date: Date) -> Bool { date == date }

// The order that sorting gives, in which a date with a NaN in it is last.
pub fn may_precede<Date: Ordered>(earlier: Date, later: Date) -> Bool {
  has_nan(later) or (not has_nan(earlier) and earlier <= later)
}
