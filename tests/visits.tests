// The logs and periods that the tests of a dated log share.

import mo { DatedLog, Period }

pub data Visit { day: Int, visitor: Text, minutes: Int }

pub fn sample_log() -> DatedLog<Visit, Int> {
  given = [
    (3, "Cy", 40),
    (1, "Bo", 12),
    (1, "Ann", 5),
    (7, "Di", 9),
    (3, "Ann", 8),
    (1, "Bo", 4),
    (2, "Ann", 3),
    (6, "Di", 2),
    (1, "Bo", 1),
  ]

  visits = given.map(((day, visitor, minutes)) => Visit { day, visitor, minutes })
  DatedLog(visits, visit => visit.day)
}

// With so few days, most have several rows, and some have none.
pub type Day = Int where -2 <= it <= 6

pub fn periods_from(picks: [(Day, Day)]) -> List<Period<Int>> {
  picks.map(((a, b)) => Period<Int>(min(a, b), max(a, b)))
}
