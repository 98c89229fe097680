#!/bin/sh
# Releases a program whose own claims rest on the ready-made calls', which are then proved again.
. test/helpers/importing.sh

release <<'END'
import local/mo { Common, Range }

data Visitor { name: Text, age: u8 }
Visitor is Ordered

spec fn are_slices(ranges: [Range], size: Int) -> Bool {
  every range in ranges { 0 <= range.start <= range.end <= size }
}

fn regulars(visitors: [Visitor], ranges: [Range]) -> List<Common<Visitor>?> {
  claim succeeds == are_slices(ranges, visitors.size)
  claim if succeeds {
    every i, range in ranges {
      if result[i] is some(top) {
        visitors[range.start..range.end].count_of(top.value) == top.count
      }
    }
  }

  mo.most_common(visitors, ranges)
}

fn head_counts(visitors: [Visitor], ranges: [Range]) -> List<Int> {
  claim never panics
  claim succeeds == are_slices(ranges, visitors.size)
  claim if succeeds {
    every i, range in ranges { result[i] <= range.end - range.start }
  }

  mo.distinct_counts(visitors, ranges)
}

fn main() {
  visitors = "a b b".words().map(name => Visitor { name, age: 30 })
  ranges = [Range(0, 2), Range(1, 3)]
  Console.print("{regulars(visitors, ranges).map(top => top?.count else 0)}")
  Console.print("{head_counts(visitors, ranges)}")
}
END

expect_printed <<'END'
[1, 2]
[2, 1]
END
