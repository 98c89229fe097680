// Answers fifty thousand ranges of a million visits in each way, and prints how long that took. A
// sample of the answers is compared with those from scratch.

import mo { Common, GrowingPlan, Plan, Range }
import random
import ./helpers/measuring { Timer, check }

const visit_count = 1_000_000
const visitor_count = 100_000
const range_count = 50_000
const sample_step = 499

fn print_time<Result: Owned, E>(label: Str, work: fn() -> Result fails E) -> Result fails E {
  (outcome, elapsed) = Timer.wall.timed(work)
  Console.print("  {label}: {elapsed.ms()} ms")
  outcome
}

// The summary is just the moves so far, so the greatest answer is the total.
fn check_moves(visits: [Int], ranges: [Range]) {
  plan = print_time("Plan", () => Plan(visits.size, ranges))
  moves = print_time(
    "answer",
    () => mo.answer(
      visits,
      ranges,
      (0, 0),
      (edit made, _) => { made.0 += 1 },
      (edit made, _) => { made.1 += 1 },
      made => made,
    ),
  )
  check(moves.max() == (plan.additions, plan.removals), "the plan's counts")
  from_scratch = ranges.sum(range => range.end - range.start)
  Console.print("  {plan.additions + plan.removals} moves, against {from_scratch} from scratch")
  Console.print("  {GrowingPlan(visits.size, ranges).additions} additions with no removals")
}

fn check_answers(visits: [Int], ranges: [Range]) {
  distinct = print_time("distinct_counts", () => mo.distinct_counts(visits, ranges))
  common = print_time("most_common", () => mo.most_common(visits, ranges))
  highest = print_time(
    "answer_growing",
    () => mo.answer_growing(
      visits,
      ranges,
      -1,
      (edit top, item) => { top = max(top, item) },
      top => top,
    ),
  )

  for index in 0..ranges.size by sample_step {
    slice = visits[ranges[index].start..ranges[index].end]
    var counts = List.filled(visitor_count, 0)
    for visitor in slice { counts[visitor] += 1 }

    var leader: Common<Int>? = none
    for value, count in counts {
      if count > (leader?.count else 0) { leader = Common { value, count } }
    }

    check(distinct[index] == counts.count(count => count > 0), "distinct count {index}")
    check(common[index] == leader, "most common value {index}")
    check(highest[index] == (slice.max() else -1), "highest value {index}")
  }
}

fn main() {
  var rng = random.new(1)
  visits = List.filled_by(visit_count, _ => Int(rng.below(visitor_count)))

  // A few visitors come very often, or a thousand come too seldom to stand out in a small block.
  with_regulars = visits.map(visitor => if rng.chance(0.2) { visitor % 5 * 999 } else { visitor })
  with_locals = visits.map(visitor => if rng.chance(0.1) { visitor % 1000 * 99 } else { visitor })
  logs = [visits, with_regulars, with_locals]
  for reach in [visit_count, 1000] {
    Console.print("Ranges of up to {reach} visits")
    ranges = List.filled_by(range_count, _ => {
      offset = rng.below(visit_count - reach + 1)
      (a, b) = (rng.below(reach + 1), rng.below(reach + 1))
      Range(offset + min(a, b), offset + max(a, b))
    })

    check_moves(visits, ranges)
    for log in logs { check_answers(log, ranges) }
  }
}
