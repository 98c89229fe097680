#!/bin/sh
# Releases programs that have to prove each of their indexes, and each `require` of ours.
# They need the plain claims of sizes that src/README.md explains.
. test/helpers/importing.sh

# Every call is known to give an answer for each range, and a new plan to fit its list.
release <<'END'
must only panic explicitly

import local/mo { GrowingPlan, Plan, Range }

fn print_each(answers: [Int], ranges: [Range]) {
  require answers.size == ranges.size

  var line = ""
  for i, range in ranges { line.add("{range.start}..{range.end}: {answers[i]}; ") }
  Console.print(line.trim())
}

fn report(words: [Str], ranges: [Range]) {
  print_each(mo.distinct_counts(words, ranges), ranges)
  print_each(mo.most_common(words, ranges).map(top => top?.count else 0), ranges)

  letters = mo.answer(
    words,
    ranges,
    empty: 0,
    add: (edit sum, word) => { sum +%= word.size },
    remove: (edit sum, word) => { sum -%= word.size },
    read: sum => sum,
  )
  print_each(letters, ranges)

  longest = mo.answer_growing(
    words,
    ranges,
    empty: 0,
    add: (edit top, word) => { top = max(top, word.size) },
    read: top => top,
  )
  print_each(longest, ranges)

  planned_letters = Plan(words.size, ranges).answer(
    words,
    empty: 0,
    add: (edit sum, word, _) => { sum +%= word.size },
    remove: (edit sum, word, _) => { sum -%= word.size },
    read: sum => sum,
  )
  print_each(planned_letters, ranges)

  planned_longest = GrowingPlan(words.size, ranges).answer(
    words,
    empty: 0,
    add: (edit top, word, _) => { top = max(top, word.size) },
    read: top => top,
  )
  print_each(planned_longest, ranges)
}

fn main() { report("one by by".words().list(), [Range(0, 2), Range(1, 3)]) }
END

expect_printed <<'END'
0..2: 2; 1..3: 1;
0..2: 1; 1..3: 2;
0..2: 5; 1..3: 4;
0..2: 3; 1..3: 2;
0..2: 5; 1..3: 4;
0..2: 3; 1..3: 2;
END

# A function that's handed a plan can test whether a list fits it.
release <<'END'
must only panic explicitly

import local/mo { GrowingPlan, Plan, Range }

fn sums(plan: Plan, items: [Int]) -> List<Int>? {
  if items.size != plan.item_count() { return none }
  plan.answer(
    items,
    empty: 0,
    add: (edit sum, item, _) => { sum +%= item },
    remove: (edit sum, item, _) => { sum -%= item },
    read: sum => sum,
  )
}

fn highest(plan: GrowingPlan, items: [Int]) -> List<Int>? {
  if items.size != plan.item_count() { return none }
  plan.answer(items, 0, (edit top, item, _) => { top = max(top, item) }, top => top)
}

fn main() {
  ranges = [Range(0, 2), Range(2, 3)]
  (sliding, growing) = (Plan(3, ranges), GrowingPlan(3, ranges))
  lists: List<List<Int>> = [[5, 12, 3], [5, 12]]
  for items in lists {
    Console.print("{sums(sliding, items) else []} {highest(growing, items) else []}")
  }
}
END

expect_printed <<'END'
[17, 3] [12, 3]
[] []
END
