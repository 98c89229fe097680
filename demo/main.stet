// A program that uses the package. It reports on a site's visits over several periods.

import mo { DatedLog, Period }

data Visit { day: Int, visitor: Text, minutes: Int }

// These needn't be in order of day.
const visits: List<Visit> = [
  Visit { day: 3, visitor: "Cy", minutes: 40 },
  Visit { day: 1, visitor: "Ann", minutes: 5 },
  Visit { day: 7, visitor: "Di", minutes: 9 },
  Visit { day: 1, visitor: "Bo", minutes: 12 },
  Visit { day: 3, visitor: "Ann", minutes: 8 },
  Visit { day: 2, visitor: "Ann", minutes: 3 },
  Visit { day: 6, visitor: "Di", minutes: 2 },
]

const periods: List<Period<Int>> = [Period(3, 7), Period(1, 2), Period(4, 5), Period(1, 7)]

fn main() {
  log = DatedLog(visits, visit => visit.day)
  plan = log.plan(periods)
  Console.print("Sliding takes {plan.additions} additions and {plan.removals} removals.")

  reports = log.report(periods, visit => visit.visitor, top_size: 2, min_dates: 2)

  // A summary of our own, which a visit can be taken back out of.
  minutes = log.answer(
    periods,
    empty: 0,
    add: (edit total, visit) => { total += visit.minutes },
    remove: (edit total, visit) => { total -= visit.minutes },
    read: total => total,
  )

  // A maximum can't be undone, so it needs the second mode.
  longest = log.answer_growing(
    periods,
    empty: 0,
    add: (edit most, visit) => { most = max(most, visit.minutes) },
    read: most => most,
  )

  for i, period in periods {
    days = "Days {period.first}-{period.last}"
    report = reports[i]
    if report.row_count == 0 {
      Console.print("{days}: no visits")
    } else {
      who = "{report.distinct_count} visitors, {report.regular_count} regular"
      top = report.top.map(common => "{common.value} ({common.count})").join(" and ")
      Console.print("{days}: {who}, most often {top}, {minutes[i]} minutes, longest {longest[i]}")
    }
  }
}
