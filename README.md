# mo
Answers a batch of questions about periods of a dated log, or slices of a list, such as the number of distinct visitors in each of fifty thousand date ranges. It reorders the ranges by Mo's algorithm, so that one window, updated item by item, makes about n√q moves for q ranges of n items, and not n × q. The answers come back in the order that you asked.

Add it to your project with `stet add DIR local/mo`, where DIR is this folder.

## By date
```stet
import local/mo { DatedLog, Period }

data Visit { day: Int, visitor: Text, minutes: Int }

test "a report on each period, and a summary of your own" {
  visits = [(3, "Cy", 40), (1, "Bo", 12), (3, "Ann", 8), (1, "Ann", 5), (1, "Bo", 4)]
    .map(((day, visitor, minutes)) => Visit { day, visitor, minutes })
  log = DatedLog(visits, visit => visit.day)
  periods = [Period(1, 3), Period(2, 9)]  // Both days are included.

  reports = log.report(periods, visit => visit.visitor, top_size: 2, min_dates: 2)
  expect reports[0].row_count == 5 and reports[0].distinct_count == 3
  expect reports[0].regular_count == 1  // Bo came twice, but on one day.
  expect reports[0].top.map(top => "{top.value} {top.count}") == ["Ann 2", "Bo 2"]

  minutes = log.answer(
    periods,
    empty: 0,
    add: (edit total, visit) => { total += visit.minutes },
    remove: (edit total, visit) => { total -= visit.minutes },
    read: total => total,
  )

  expect minutes == [69, 48]
}
```

demo/main.stet is a whole program.

| Call | What it does |
|-|-|
| `DatedLog(rows, date)` | Keeps the rows in order of date, as `log.rows`. Those of one date stay in the order given. A log serves any number of batches. |
| `log.add(rows, date)` | Adds more rows, as shown below. |
| `log.report(periods, value, top_size, min_dates)` | Gives each period's `row_count`, `distinct_count`, `regular_count` and `top`. |
| `log.distinct_counts(periods, value)`, `log.most_common(periods, value)` | The ready-made answers below, for a value that's taken from each row. |
| `log.answer(periods, empty, add, remove, read)`, `log.answer_growing(periods, empty, add, read)` | The two modes below, on whole rows. `answer_growing` is for a summary that's cheap to copy. |
| `log.plan(periods)`, `log.growing_plan(periods)` | The two kinds of plan below, with their exact counts. Each is tied to its log, so its `answer` takes no list. A summary that depends on order sees the log's. |

- A date is anything with an order, such as a number, a `time.Date` or a Text. For text, write `Period<Text>("2026-02-01", "2026-03-01")`.
- A period includes its `first` and `last` dates, which needn't be in the log. One that runs backward, or has a NaN anywhere in either date, fails the batch with `BadPeriod`, which has the `index` and `period` of the first bad one.
- Printing a `BadPeriod` needs dates that are `Equal`, as every log's are. So a generic function that prints one has to say `Date: Shown + Equal`.
- A row whose date is a NaN, or has one in it, is in no period. Such rows are kept last, in the order given, even when more rows are added.
- A regular is a value that's on at least `min_dates` different dates of the period.
- `top` has up to `top_size` values, each with its `count` of rows. Most rows come first, and ties go smallest value first. A huge `top_size` lists them all, and takes about the time and memory of one that's just large enough.
- A `top_size` below 0, or a `min_dates` below 1, fails with `BadReportOption`.

### Adding each night's rows
```stet
import local/mo { DatedLog, Period }

data Visit { day: Int, visitor: Text }

test "a log grows" {
  var log = DatedLog([Visit { day: 1, visitor: "Ann" }], visit => visit.day)
  log.add([Visit { day: 3, visitor: "Cy" }, Visit { day: 2, visitor: "Bo" }], visit => visit.day)
  expect log.distinct_counts([Period(1, 3)], visit => visit.visitor) == [3]

  log.add([Visit { day: 1, visitor: "Di" }], visit => visit.day)  // This one came late.
  expect log.rows.map(visit => visit.visitor) == ["Ann", "Di", "Bo", "Cy"]
}
```

- The new rows may be in any order, and there may be none. They go at the end, in order of date, with those of one date in the order given.
- **A late row goes in at its date,** after the old rows of that date. So the log is the one that you'd get by giving all its rows at once.
- Pass the same `date` that made the log. It's called once for each new row, in the order given, and not for the old ones. If it fails, the failure is passed on and none of the list is added.
- Later batches and plans see the new rows, and the answers that you already have don't change. A plan borrows its log, so the compiler won't let you run one that was made before an `add`. Make a new one.

## By position
```stet
import local/mo { Plan, Range }

test "ready-made answers" {
  visitors = ["Ann", "Bo", "Ann", "Cy", "Bo"]
  ranges = [Range(0, 5), Range(1, 3), Range(2, 2)]  // Range(1, 3) is visitors[1..3].
  expect mo.distinct_counts(visitors, ranges) == [3, 2, 0]
  expect mo.most_common(visitors, ranges)[0] is some(top) and top.value == "Ann" and top.count == 2
}

test "a summary of your own" {
  totals = mo.answer(
    [5, 12, 3],
    [Range(1, 3), Range(0, 2)],
    empty: 0,
    add: (edit total, item) => { total += item },
    remove: (edit total, item) => { total -= item },
    read: total => total,
  )

  expect totals == [15, 17]
}

test "a summary that can only grow" {
  highest = mo.answer_growing(
    [5, 12, 3],
    [Range(2, 3), Range(0, 3)],
    empty: 0,
    add: (edit top, item) => { top = max(top, item) },
    read: top => top,
  )

  expect highest == [3, 12]
}

test "the cost is known first" {
  plan = Plan(3, [Range(1, 3), Range(0, 2)])
  expect plan.additions == 3 and plan.removals == 1
}
```

| Call | What it does |
|-|-|
| `distinct_counts(items, ranges)` | Counts the different values in each range. |
| `most_common(items, ranges)` | Gives each range's most common `value` and its `count`, or none for an empty range. A tie goes to the smallest value. |
| `answer(items, ranges, empty, add, remove, read)` | Slides your summary from range to range. `remove` has to undo `add`. |
| `answer_growing(items, ranges, empty, add, read)` | For a summary that's cheap to copy. It never removes, but copies the summary instead, at most q times in all, and keeps at most log₂ q copies waiting. |
| `Plan(items.size, ranges)` | Has the exact `additions` and `removals` that `answer` would make. |
| `GrowingPlan(items.size, ranges)` | Has the exact `additions` that `answer_growing` would make. |
| `plan.answer(items, empty, add, remove, read)` | Runs a plan, on any list of the size that it was made for. A GrowingPlan's takes no `remove`. |
| `plan.item_count()` | Gives that size. |

- A range may be empty or repeated. One that runs backward or leaves the list fails the batch with `BadRange`, which says which it was. A failure in one of your functions ends the batch, and is passed on.
- **Items come and go at both ends of the window,** so `answer` and `answer_growing` are for summaries that ignore order. If yours doesn't, as with a count of inversions, use `plan.answer`. Its `add` and `remove` get a third argument, `:front` or `:back`.
- **Only grow a summary that's cheap to copy,** such as a maximum. `answer_growing` and a growing plan may copy it once for each range, so a large one takes minutes. For fifty thousand ranges of five million items with a million values, growing a Set of visitors takes 240 s, where `distinct_counts` gives the same answers in 0.3 to 0.5 s. So use a ready-made call or a `report` if one fits. Otherwise slide your summary with `answer`, which never copies it, and takes 5 to 8 s there with a List of counts.
- **Don't slide a sum of floats,** since subtracting a float doesn't exactly undo adding it. One huge value, infinity or NaN can spoil the answers of ranges that don't have it. Keep totals as integers or Decimals, or use `answer_growing`, which only adds a range's own items, though in another order.
- `most_common` needs items that have an order, to settle ties. For a variant, pass each case's `name`.

## Speed
These times are from a shared machine with four cores, where one run can be a third slower than the next.

Making a log of five million rows with a million names, and reporting on fifty thousand periods with a top ten, takes 1.5 to 9 s, whether or not some names stand out. Long text for both dates and names takes the slowest to between 10 and 13 s. To time 26 such logs and batches, use `stet build test/full_log.stet && tmp/full_log full`.

A top 1,000 for each of fifty thousand moving periods of 1,500 rows takes 1.8 s, where counting and sorting each period from scratch takes 6 s on one core. To time that and other long tops, use `stet build test/long_tops.stet && tmp/long_tops full`.

Adding five million rows a day at a time, over a thousand days, takes 0.3 s, about the same as making that log in one go (test/nightly_log.sh). With late rows, an `add` also shifts the old rows that are dated after the earliest of them. If every night has a row that's a week late, the thousand days take 0.4 s, and if it's a month late, 0.7 s. With a row dated day 0 each night, or the newest day first, they take 16 s, as does shifting two plain lists. With hundreds of old dates each night, they take 32 s. So add a backlog of old days as one list. To time those, use `stet build slow/nightly_log.stet && tmp/nightly_log full`.

slow/site_log.stet asks about five million visits by a million visitors, of whom a few come very often. These are its times for a batch of 200,000 ranges.

| Question | Whole days | Ends anywhere |
|-|-|-|
| Distinct visitors, by name | 0.6 s | 0.6 s |
| The most common visitor, by name | 0.3 s | 0.3 s |
| The longest visit, by `answer_growing` | 0.5 s | 0.6 s |
| Who came twice, by `answer` with a List of counts | 5 to 7 s | 7 to 8 s |
| The same, with a Map of names | 160 s | 170 s |

The calls need up to 100 MB beside the log. To run it, use `stet build slow/site_log.stet && tmp/site_log distinct common returning longest`.

- **Number your values before you call `answer`,** and count them in a List. Your functions run on one core, about 1.4 billion times in each batch above, so they're nearly all of its time.
- A plan searches for a short route for up to 2 µs of CPU a range, which saves a quarter of the moves. To ask several things about the same ranges, make one plan and run it for each.
- The ready-made calls skip that search, and slide along several parts of the route at once, on all cores.
- `most_common` first slides over just the values that come often. If none stands out, the batches above take 5 s.

## What's proved
**Your own summary,** by `answer`, `answer_growing` or either kind of plan. These rules are proved of the package's record of each addition, removal and read. That your functions are called just as the record says is only tested.
- A batch is refused exactly when one of its ranges isn't a slice of the list, and before anything is added. The failure names the first such range.
- There's one answer for each range, in the order asked. Each is read once, when the window holds exactly that slice, in the list's order.
- An item is only removed when it's in the window, at the end that's named.
- A summary only ever holds items of one range, so an item that's in no range is never added.
- A batch that finishes makes exactly the additions and removals that its plan gave.
- A plan never adds more items than summarizing each slice from scratch would.
- A growing batch of q ranges that finishes has copied your summary at most q times. No more than log₂ q copies are ever kept waiting.
- Planning always ends, with a route that has each range once. It can't panic, unless its moves are too many to count in 64 bits or the stack runs out.

**The ready-made calls** can't panic. They refuse just the bad batches, naming the first bad range, and otherwise answer each range in the order asked:
- `distinct_counts` gives the number of different values in the slice.
- `most_common` gives none just for an empty range. Otherwise it gives a value with its true count, and no other value is there more often, or as often and smaller.

**A dated log:**
- It has each row that you gave exactly once, in order of date, and rows of one date are in the order given.
- After `add`, it has each old and new row exactly once, with its own date, in order of date. Rows of one date are the old ones in their order, and then the new ones in the order given.
- Rows with a NaN in their date come after all the others, and keep their order as if they had one date.
- If `add` fails, the log is as it was. It can't fail unless your `date` can.
- A period gets every row that's dated within it, and no other.
- A batch is refused exactly when a period runs backward or has a NaN in a date, or a report's `top_size` is below 0 or its `min_dates` below 1. That's before any row is added to a summary or asked for its value. The failure names the first bad period.
- The rules above on answers, additions, removals and copies hold for periods as they do for ranges.
- There's one report for each period, in the order asked, with its true numbers of rows, different values and regulars. Its top has the `top_size` values with the most rows, or all of them if there are fewer. Their counts are true, most rows come first, and ties go smallest value first.

### Where the proofs stop
- **They trust your functions.** `date` and `value` have to give the same result for the same row, `log.add` has to get the `date` that made the log, and your `remove` has to undo your `add`. Nothing checks these, and breaking one gives wrong answers with no warning.
- **They're for a few types.** Other types run the same code, but aren't proved.
  - Your own summary is proved for any functions on Ints, and the ready-made calls for Ints and Texts.
  - A log is proved for rows that are Ints. Making it, adding to it and reporting on it are proved for dates that are an Int, a Text, a float, or a pair of an Int and a float. Its other calls are proved for Int dates.
- **They only rule out some panics.** Your own functions can still panic.
  - Running a plan for ranges can't panic, for a sum and a maximum (proved.stet).
  - Making a log, adding to it, its reports and its ready-made answers can't panic unless the stack runs out, for rows that are pairs of Ints.
- They count the copies that the package asks for. How many are really in memory is only tested (test/waiting_summaries.stet).
- They take Stet's own library to be right.
- If your program's claims rest on these, its release proves them again, and may not get as far. It can show `claim never panics` of `distinct_counts`, but not of `most_common`. A program that says `must not panic` can't use the package, though one that says `must only panic explicitly` can.

## What's only tested
- The route is short: under n√q moves for each shape of batch in tests/routes.tests. Nothing is proved about time or memory.
- On short ranges, `most_common` takes at most a few times as long as numbering the list and counting each slice from scratch (test/short_ranges.stet).
- A long top on many short periods that overlap takes at most one and a half times as long as counting and sorting each from scratch (test/long_tops.stet).
- A failure in one of your functions ends the batch, and is passed on.
- Adding a thousand days one at a time, oldest first and with no row over a day late, takes at most a few times as long as making that log in one go (test/nightly_log.sh).
- Newest first, or with a very old row each night, it takes at most twice as long as inserting each night's rows and dates at the front of two plain lists. With old dates scattered all through the log, it takes at most four times as long (test/nightly_log.sh).
- A log that was added to equals the one made at once. That follows from the order that's proved of each, but the two are only compared in tests.
- `date` is called once for each row, in the order given, and `value` once for each row that's in some period.
- A `top_size` as large as an Int can be doesn't run out of memory.
- A program can import the package, use it on types of its own, rest its own claims and indexes on the package's claims, and be released (test/*importer.sh).

The tests also compare each call with answers from scratch, on generated batches and on a sample of fifty thousand ranges of a million items (test/full_size.stet). They do the same for reports on five million rows (test/full_log.stet).

## What's checked at run time
Running a plan on a list of another size panics, and so does planning a batch whose moves are too many to count in 64 bits.
