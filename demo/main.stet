// A program that uses the package. It reports on a site's visits over several ranges of days.

import mo { Plan, Range }

data Visit { day: Int, visitor: Text, minutes: Int }

// Both days are included.
data Period { first_day: Int, last_day: Int }

// These are in order of day, so each period is a slice.
const visits: List<Visit> = [
  Visit { day: 1, visitor: "Ann", minutes: 5 },
  Visit { day: 1, visitor: "Bo", minutes: 12 },
  Visit { day: 2, visitor: "Ann", minutes: 3 },
  Visit { day: 3, visitor: "Cy", minutes: 40 },
  Visit { day: 3, visitor: "Ann", minutes: 8 },
  Visit { day: 6, visitor: "Di", minutes: 2 },
  Visit { day: 7, visitor: "Di", minutes: 9 },
]

const periods: List<Period> = [
  Period { first_day: 3, last_day: 7 },
  Period { first_day: 1, last_day: 2 },
  Period { first_day: 4, last_day: 5 },
  Period { first_day: 1, last_day: 7 },
]

fn range_of(period: Period) -> Range {
  Range(
    visits.partition_point(visit => visit.day < period.first_day),
    visits.partition_point(visit => visit.day <= period.last_day),
  )
}

fn main() {
  ranges = periods.map(range_of)
  plan = Plan(visits.size, ranges)
  Console.print("Sliding takes {plan.additions} additions and {plan.removals} removals.")

  visitors = visits.map(visit => visit.visitor)
  distinct = mo.distinct_counts(visitors, ranges)
  regulars = mo.most_common(visitors, ranges)

  // A summary of our own, which a visit can be taken back out of.
  minutes = mo.answer(
    visits,
    ranges,
    empty: 0,
    add: (edit total, visit) => { total += visit.minutes },
    remove: (edit total, visit) => { total -= visit.minutes },
    read: total => total,
  )

  // A maximum can't be undone, so it needs the second mode.
  longest = mo.answer_growing(
    visits,
    ranges,
    empty: 0,
    add: (edit most, visit) => { most = max(most, visit.minutes) },
    read: most => most,
  )

  for i, period in periods {
    days = "Days {period.first_day}-{period.last_day}"
    if regulars[i] is some(regular) {
      who = "{distinct[i]} visitors, most often {regular.value} ({regular.count} visits)"
      Console.print("{days}: {who}, {minutes[i]} minutes, longest {longest[i]}")
    } else {
      Console.print("{days}: no visits")
    }
  }
}
