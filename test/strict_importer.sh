#!/bin/sh
# Releases a program that has to prove each of its indexes, and each `require` of ours.
. test/helpers/importing.sh

release <<'END'
must only panic explicitly

import local/mo { GrowingPlan, Range }

fn main() {
  plan = GrowingPlan(3, [Range(0, 2), Range(2, 3)])
  highest = plan.answer([5, 12, 3], 0, (edit top, item, _) => { top = max(top, item) }, top => top)
  Console.print("{highest}")
}
END

expect_printed <<'END'
[12, 3]
END
