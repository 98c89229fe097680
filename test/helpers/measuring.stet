// What the scripts in test/ and slow/ share, to time the package and check its answers.

import mo { Common, Report }
import unix

pub data Wrong { what: Text }

pub fn check(is_right: Bool, what: Str) {
  if not is_right { fail Wrong { what } }
}

// The argument `full` asks a script for its large run, which is too slow for the gate.
pub fn is_full() -> Bool { Env.args().any(word => word == "full") }

// The calling thread's CPU time leaves out other work on the machine, but also the other cores.
pub type Timer = wall | cpu

pub fn Timer.now(self) -> Duration {
  1us * (unix.Process.read_clock(if self is :cpu { :thread } else { :since_boot }) / 1000)
}

// A closure copies any list that it gives away, so time a call that takes its rows by `now`.
pub fn Timer.timed<Result: Owned, E>(self, work: fn() -> Result fails E) -> (Result, Duration)
    fails E {
  start = @now()
  outcome = work()
  (outcome, @now() - start)
}

pub data Counts { rows: Int, distinct: Int, regulars: Int, top: Int }

// The top has to begin with the values in `first`, each with `count` rows.
pub fn expect_report<Value: Equal + Copy>(
  report: Report<Value>,
  counts: Counts,
  first: [Value],
  count: Size,
) {
  found = Counts {
    rows: report.row_count,
    distinct: report.distinct_count,
    regulars: report.regular_count,
    top: report.top.size,
  }

  check(found == counts, "a report has {found}, and not {counts}")
  is_top_right = report.top.starts_with(first.map(value => Common { value, count }))
  check(is_top_right, "the top of the report with {counts}")
}

pub fn names(words: Str) -> List<Text> { words.words().map(word => Text(word)) }
