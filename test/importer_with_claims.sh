#!/bin/sh
# Releases a program whose own claims rest on the package's, which its release then proves again.
. test/helpers/importing.sh

release <<'END'
import local/mo { Common, Range }

fn regulars(visitors: [Int], ranges: [Range]) -> List<Common<Int>?> {
  claim if succeeds { result.size == ranges.size }

  mo.most_common(visitors, ranges)
}

fn main() {
  ranges = [Range(0, 2), Range(1, 3)]
  Console.print("{regulars([1, 2, 2], ranges).map(top => top?.count else 0)}")
}
END

expect_printed <<'END'
[1, 2]
END
