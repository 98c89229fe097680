#!/bin/sh
# Adds the package to a new program, with item types of that program's own, and releases it.
# It checks the reason that src/README.md gives for making functions `internal`.
. test/helpers/importing.sh

release <<'END'
import local/mo { Range }

data Visitor { name: Text, age: u8 }
Visitor is Ordered

const ranges: List<Range> = [Range(0, 2), Range(1, 3)]

fn report<Item: Key + Ordered + Copy>(items: [Item]) {
  counts = mo.most_common(items, ranges).map(top => top?.count else 0)
  Console.print("{mo.distinct_counts(items, ranges)} {counts}")
}

fn main() {
  words = "a b b".words().list()
  report(words)
  report(words.map(name => Visitor { name, age: 30 }))
  report([(1, true), (1, false), (1, false)])

  sums = mo.answer(
    [1.0, 2.0, 0.5],
    ranges,
    empty: 0.0,
    add: (edit sum, item) => { sum += item },
    remove: (edit sum, item) => { sum -= item },
    read: sum => sum,
  )

  sizes = mo.answer_growing(
    words,
    ranges,
    empty: Set<Text>(),
    add: (edit seen, word) => { seen.add(word) },
    read: seen => seen.size,
  )

  Console.print("{sums} {sizes}")
}
END

expect_printed <<'END'
[2, 1] [1, 2]
[2, 1] [1, 2]
[2, 1] [1, 2]
[3, 2.5] [2, 1]
END
