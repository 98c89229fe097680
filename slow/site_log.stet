// Times the package on a site's log: five million visits over three years by a million visitors,
// and two batches of 200,000 ranges. A digest of each list of answers goes to standard output, so
// that two builds can be compared, and the times go to standard error.
//
// The arguments may name the questions to ask, and one of the other crowds.

import mo { GrowingPlan, Plan, Range }
import random

const visit_count = 5_000_000
const visitor_count = 1_000_000
const day_count = 1096
const range_count = 200_000

// Who makes the repeat visits: the kth visitor in proportion to 1/k, a few hundred regulars who are
// alike, or anyone at all.
type Crowd = skewed | regulars | even

type Batch = days | anywhere
type Question = plans | distinct | common | returning | returning_by_name | longest

// The first three lists have an entry for each visit.
data SiteLog { names: List<Text>, numbers: List<u32>, seconds: List<Int>, day_starts: List<Int> }

fn repeat_visitor(crowd: Crowd, edit rng: random.Rng) -> Int {
  match crowd {
    :skewed => F64(visitor_count).pow(rng.float()).to_int_clamped(1, visitor_count) - 1
    :regulars => rng.below(if rng.chance(0.3) { 300 } else { visitor_count })
    :even => rng.below(visitor_count)
  }
}

fn SiteLog.new(crowd: Crowd, edit rng: random.Rng) -> SiteLog {
  // Everyone comes at least once.
  var numbers = List.filled_by(visit_count, visit => {
    visitor = if visit < visitor_count { visit } else { repeat_visitor(crowd, edit rng) }
    u32((visitor + 1) * 7919 % visitor_count)
  })

  rng.shuffle(edit numbers)
  day_starts = List.filled_by(day_count + 1, day => {
    day * visit_count / day_count + if 0 < day < day_count { rng.below(1500) } else { 0 }
  })

  SiteLog {
    names: numbers.map(number => "user{number}"),
    numbers,
    seconds: List.filled_by(visit_count, _ => 10_000_000 / (1 + rng.below(1_000_000))),
    day_starts,
  }
}

fn SiteLog.whole_days(self, edit rng: random.Rng) -> Range {
  days = 1 + rng.below(day_count)
  first = rng.below(day_count - days + 1)
  Range(@day_starts[first], @day_starts[first + days])
}

fn anywhere(edit rng: random.Rng) -> Range {
  (a, b) = (rng.below(visit_count + 1), rng.below(visit_count + 1))
  Range(min(a, b), max(a, b))
}

// Counts the visitors who came at least twice.
fn returning(numbers: [u32], ranges: [Range]) -> List<Int> {
  mo.answer(
    numbers,
    ranges,
    empty: Returning { visits: List.filled(visitor_count, u32(0)), count: 0 },
    add: (edit summary, number) => {
      summary.visits[number] += 1
      summary.count += Int(summary.visits[number] == 2)
    },
    remove: (edit summary, number) => {
      summary.count -= Int(summary.visits[number] == 2)
      summary.visits[number] -= 1
    },
    read: summary => summary.count,
  )
}

// The same, for a caller who hasn't numbered the visitors.
fn returning_by_name(names: [Text], ranges: [Range]) -> List<Int> {
  mo.answer(
    names,
    ranges,
    empty: Returning { visits: Map<Text, Int>(), count: 0 },
    add: (edit summary, name) => {
      edit visits = summary.visits.get_or_insert(name, 0)
      visits += 1
      if visits == 2 { summary.count += 1 }
    },
    remove: (edit summary, name) => {
      edit visits = summary.visits[name]
      visits -= 1
      if visits == 1 { summary.count -= 1 }
    },
    read: summary => summary.count,
  )
}

data Returning<Visits> { visits: Visits, count: Int }

fn longest(seconds: [Int], ranges: [Range]) -> List<Int> {
  mo.answer_growing(
    seconds,
    ranges,
    empty: 0,
    add: (edit most, length) => { most = max(most, length) },
    read: most => most,
  )
}

fn digest(answers: [Int]) -> Int {
  var hash = 0
  for answer in answers { hash = (hash * 31 + answer) % 1_000_000_007 }
  hash
}

fn SiteLog.ask(self, question: Question, ranges: [Range]) -> Int {
  match question {
    :plans => {
      plan = Plan(visit_count, ranges)
      additions = GrowingPlan(visit_count, ranges).additions
      Log.line("  {plan.additions + plan.removals} moves, or {additions} with no removals")
      0
    }
    :distinct => digest(mo.distinct_counts(@names, ranges))
    :common => digest(mo.most_common(@names, ranges).filter_map(common => {
      found = try common
      found.count * visitor_count + try found.value.trim_prefix("user").to_int()
    }))
    :returning => digest(returning(@numbers, ranges))
    :returning_by_name => digest(returning_by_name(@names, ranges))
    :longest => digest(longest(@seconds, ranges))
  }
}

fn main() {
  words = Env.args()
  crowd =
    Crowd.all.first_where(each_crowd => words.any(word => word == each_crowd.name)) else :skewed
  named = Question.all.filter(question => words.any(word => word == question.name))
  questions = if named.is_empty() { Question.all.list() } else { named }

  var rng = random.new(1)
  log = SiteLog(crowd, edit rng)
  batches = [
    (Batch.days, List.filled_by(range_count, _ => log.whole_days(edit rng))),
    (Batch.anywhere, List.filled_by(range_count, _ => anywhere(edit rng))),
  ]

  for (batch, ranges) in batches {
    for question in questions {
      start = Clock.monotonic()
      Console.print("{batch} {question}: {log.ask(question, ranges)}")
      Log.line("{batch} {question}: {(Clock.monotonic() - start).ms()} ms")
    }
  }
}
