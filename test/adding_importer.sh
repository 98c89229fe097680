#!/bin/sh
# Releases a program that adds to a log, with rows of its own and several types of date. Its own
# claims rest on those of `add`, which are then proved again.
. test/helpers/importing.sh

release <<'END'
must only panic explicitly

import local/mo { DatedLog, Period }
import time

data Visit { day: Int, visitor: Text }
data NoSuchDay {}

fn in_march(day: Int) -> time.Date { time.Date.of(2026, 3, day) else fail NoSuchDay {} }

fn visits_on(days: [Int]) -> List<Visit> { days.map(day => Visit { day, visitor: "v{day}" }) }

fn take_in(edit log: DatedLog<Visit, time.Date>, visits: List<Visit>) {
  claim log.rows.size == old log.rows.size + if succeeds { visits.size } else { 0 }

  log.add(visits, visit => in_march(visit.day))
}

fn print<Date: Ordered + Owned + Copy>(log: DatedLog<Visit, Date>, period: Period<Date>) {
  counts = log.distinct_counts([period], visit => visit.visitor) catch _ { panic("refused") }
  Console.print("{log.rows.map(visit => visit.day)} {counts[0]}")
}

fn main() {
  var by_date = DatedLog(visits_on([3, 1]), visit => in_march(visit.day))
  take_in(edit by_date, visits_on([5, 32])) catch _ { Console.print("no such day") }
  take_in(edit by_date, visits_on([4, 2]))
  print(by_date, Period(in_march(2), in_march(9)))

  var by_time = DatedLog(visits_on([3, 1]), visit => F64(visit.day))
  by_time.add(visits_on([2]), visit => F64(visit.day))
  print(by_time, Period(0.5, 2.5))
}
END

expect_printed <<'END'
no such day
[1, 2, 3, 4] 3
[1, 2, 3] 2
END
