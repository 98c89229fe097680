# mo
Answers a batch of questions about slices of one list, such as the number of distinct visitors in each of fifty thousand date ranges. It reorders the ranges by Mo's algorithm, so that one window, updated item by item, makes about n√q moves for q ranges of n items, and not n × q. The answers come back in the order that you asked.

Add it to your project with `stet add DIR local/mo`, where DIR is this folder.

```stet
import local/mo { Plan, Range }

test "ready-made answers" {
  visitors = ["Ann", "Bo", "Ann", "Cy", "Bo"]
  ranges = [Range(0, 5), Range(1, 3), Range(2, 2)]  // Range(1, 3) is visitors[1..3].
  expect mo.distinct_counts(visitors, ranges) == [3, 2, 0]
  expect mo.most_common(visitors, ranges)[0] is some(top) and top.value == "Ann" and top.count == 2
}

test "a summary of your own" {
  totals = mo.answer(
    [5, 12, 3],
    [Range(1, 3), Range(0, 2)],
    empty: 0,
    add: (edit total, item) => { total += item },
    remove: (edit total, item) => { total -= item },
    read: total => total,
  )

  expect totals == [15, 17]
}

test "a summary that can only grow" {
  highest = mo.answer_growing(
    [5, 12, 3],
    [Range(2, 3), Range(0, 3)],
    empty: 0,
    add: (edit top, item) => { top = max(top, item) },
    read: top => top,
  )

  expect highest == [3, 12]
}

test "the cost is known first" {
  plan = Plan(3, [Range(1, 3), Range(0, 2)])
  expect plan.additions == 3 and plan.removals == 1
}
```

demo/main.stet is a whole program, which also turns periods of days into ranges.

| Call | What it does |
|-|-|
| `distinct_counts(items, ranges)` | Counts the different values in each range. |
| `most_common(items, ranges)` | Gives each range's most common `value` and its `count`, or none for an empty range. A tie goes to the smallest value. |
| `answer(items, ranges, empty, add, remove, read)` | Slides your summary from range to range. `remove` has to undo `add`. |
| `answer_growing(items, ranges, empty, add, read)` | Never removes, and copies at most two summaries for each range instead. |
| `Plan(items.size, ranges)` | Has the exact `additions` and `removals` that the first three calls would make. |
| `GrowingPlan(items.size, ranges)` | Has the exact `additions` that `answer_growing` would make. |
| `plan.answer(items, empty, add, remove, read)` | Runs a plan, on any list of the size that it was made for. A GrowingPlan's takes no `remove`. |

- A range may be empty or repeated. One that runs backward or leaves the list fails the batch with `BadRange`, which says which it was. A failure in one of your functions ends the batch, and is passed on.
- **Items come and go at both ends of the window,** so `answer` and `answer_growing` are for summaries that ignore order. If yours doesn't, as with a count of inversions, use `plan.answer`. Its `add` and `remove` get a third argument, `:front` or `:back`.
- **A sum of floats drifts,** since subtracting a float doesn't exactly undo adding it. Keep totals as integers or Decimals.

Fifty thousand random ranges of a million items take 186 million moves, against 16.7 billion additions from scratch. On one core, planning them took 20 ms, and either ready-made call about a quarter of a second.

## What's proved
These hold in both modes, for calls that return.
- A plan is refused exactly when one of its ranges isn't a slice of the list, and then no window is moved.
- There's one answer for each range, in the order asked. Each was read when the items added and not removed were exactly that slice, in its order.
- An item is only removed when it's in the window, at the end that's named.
- A batch that finishes makes exactly the additions and removals that its plan gave.
- A plan never adds more items than summarizing each slice from scratch would.

The proofs are checked for any functions on Ints, and for the ready-made summaries. They're about a record of what your functions are told, which the short src/tracked.stet keeps. That it makes each call that it records is only tested, and so is the way `answer` and `answer_growing` hand your functions to a plan. Whether your `remove` undoes your `add` is up to you.

## What's only tested
- Distinct counts and most common values equal those from scratch, on generated batches and on a sample of the batch above (test/full_size.stet).
- The route is short: about n√q moves for scattered or clustered ranges.

## What's checked at run time
Running a plan on a list of another size panics, and so does planning a batch whose moves are too many to count in 64 bits. Some indexes inside the package are checked as it runs, and not proved.
