#!/bin/sh
# Releases a program whose own claims rest on a report's, which are then proved again.
. test/helpers/importing.sh

release <<'END'
import local/mo { DatedLog, Period, Report }

data Visit { day: Int, visitor: Text }

fn top_ten(log: DatedLog<Visit, Int>, periods: [Period<Int>]) -> List<Report<Text>> {
  claim succeeds == every period in periods { period.first <= period.last }
  claim if succeeds { every report in result { report.top.size <= 10 } }

  log.report(periods, visit => visit.visitor, top_size: 10, min_dates: 2)
}

fn main() {
  visits = [(3, "b"), (1, "a"), (2, "b")].map(((day, visitor)) => Visit { day, visitor })
  reports = top_ten(DatedLog(visits, visit => visit.day), [Period(1, 2), Period(2, 9)])
  Console.print("{reports.map(report => report.top.size)}")
}
END

expect_printed <<'END'
[2, 1]
END
