#!/bin/sh
# Releases a program that uses a dated log, with rows and values of its own, and with calendar dates
# and floats for dates. It has to prove each of its indexes.
. test/helpers/importing.sh

release <<'END'
must only panic explicitly

import local/mo { DatedLog, Period }
import time

data Visitor { name: Text, age: u8 }
Visitor is Ordered

data Visit { day: Int, visitor: Visitor }

fn print_each<Date: Ordered + Owned + Copy>(log: DatedLog<Visit, Date>, periods: [Period<Date>]) {
  reports = log.report(periods, visit => visit.visitor, top_size: 1, min_dates: 2)
  distinct = log.distinct_counts(periods, visit => visit.visitor)
  common = log.most_common(periods, visit => visit.visitor.name)
  total = log.answer(
    periods,
    empty: 0,
    add: (edit sum, visit) => { sum +%= visit.day },
    remove: (edit sum, visit) => { sum -%= visit.day },
    read: sum => sum,
  )

  last = log.answer_growing(periods, 0, (edit top, row) => { top = max(top, row.day) }, top => top)
  days = log.plan(periods).answer(
    0,
    (edit count, _, _) => { count +%= 1 },
    (edit count, _, _) => { count -%= 1 },
    count => count,
  )

  for i in 0..periods.size {
    top = reports[i].top.map(entry => entry.value.name)
    counts = [reports[i].regular_count, distinct[i], common[i]?.count else 0]
    Console.print("{top} {counts} {total[i]} {last[i]} {days[i]}")
  }
}

fn in_march(day: Int) -> time.Date { time.Date.of(2026, 3, day) else panic("no such day") }

fn main() {
  visits = [(3, "b"), (1, "a"), (2, "b")].map(((day, name)) => {
    Visit { day, visitor: Visitor { name, age: 30 } }
  })

  print_each(DatedLog(visits, visit => in_march(visit.day)), [Period(in_march(1), in_march(9))])
  print_each(DatedLog(visits, visit => F64(visit.day)), [Period(0.5, 2.5)]) catch bad {
    Console.print("{bad}")
  }
}
END

expect_printed <<'END'
["b"] [1, 2, 2] 6 3 3
["a"] [0, 2, 1] 3 2 2
END
