#!/bin/sh
# Releases a program whose own claims rest on those of the plans, which are then proved again.
. test/helpers/importing.sh

release <<'END'
import local/mo { GrowingPlan, Plan, Range }

data Visitor { name: Text, age: u8 }

spec fn are_slices(ranges: [Range], size: Int) -> Bool {
  every range in ranges { 0 <= range.start <= range.end <= size }
}

fn total_ages(visitors: [Visitor], ranges: [Range]) -> List<Int> {
  claim succeeds == are_slices(ranges, visitors.size)

  mo.answer(
    visitors,
    ranges,
    empty: 0,
    add: (edit total, visitor) => { total += visitor.age },
    remove: (edit total, visitor) => { total -= visitor.age },
    read: total => total,
  )
}

fn name_counts(visitors: [Visitor], ranges: [Range]) -> List<Int> {
  claim succeeds == are_slices(ranges, visitors.size)

  mo.answer_growing(
    visitors,
    ranges,
    empty: Set<Text>(),
    add: (edit names, visitor) => { names.add(visitor.name) },
    read: names => names.size,
  )
}

fn additions(size: Size, ranges: [Range]) -> (Int, Int) {
  claim if succeeds {
    max(result.0, result.1) <= ranges.sum(range => range.end - range.start)
  }

  (Plan(size, ranges).additions, GrowingPlan(size, ranges).additions)
}

fn main() {
  visitors = "a b b".words().map(name => Visitor { name, age: 30 })
  ranges = [Range(0, 2), Range(1, 3)]
  Console.print("{total_ages(visitors, ranges)}")
  Console.print("{name_counts(visitors, ranges)}")
  Console.print("{additions(visitors.size, ranges)}")
}
END

expect_printed <<'END'
[60, 60]
[2, 1]
(3, 3)
END
