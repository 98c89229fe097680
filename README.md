# mo
This package answers many questions about one log or list at once. Say that you have millions of visits, and want the number of different visitors in each of fifty thousand periods. Running totals can't give that, and counting each period from scratch is slow.

The package reorders the periods by Mo's algorithm, so that one window can slide from each to the next, a row at a time. For q periods of n rows, that takes about n√q moves and not n × q. The answers come back in the order that you asked.

## A first program
Make a project and add the package to it. In place of DIR, write the full path of the folder that this file is in.

```sh
stet new visits tool empty
cd visits
stet add DIR local/mo
```

Put this in src/main.stet. It makes a log of visits, and reports on three periods.

```stet
import local/mo { DatedLog, Period }

data Visit { day: Int, visitor: Text }

fn main() {
  // The rows needn't be in order of date.
  visits = [
    Visit { day: 3, visitor: "Cy" },
    Visit { day: 1, visitor: "Bo" },
    Visit { day: 3, visitor: "Ann" },
    Visit { day: 1, visitor: "Ann" },
    Visit { day: 1, visitor: "Bo" },
  ]

  log = DatedLog(visits, visit => visit.day)

  // A period includes both of its days.
  periods = [Period(1, 3), Period(2, 9), Period(4, 5)]

  // List the top two visitors, and count as a regular anyone who came on two different days.
  reports = log.report(periods, visit => visit.visitor, top_size: 2, min_dates: 2)

  for i, period in periods {
    report = reports[i]
    Console.print("Days {period.first} to {period.last}: {report.row_count} visits")
    Console.print("  visitors: {report.distinct_count}, regulars: {report.regular_count}")
    for top in report.top { Console.print("  {top.value}: {top.count}") }
  }
}
```

Run it with `stet run`, and it prints this. Bo came twice but on one day, so only Ann is a regular.

```text
Days 1 to 3: 5 visits
  visitors: 3, regulars: 1
  Ann: 2
  Bo: 2
Days 2 to 9: 2 visits
  visitors: 2, regulars: 0
  Ann: 1
  Cy: 1
Days 4 to 5: 0 visits
  visitors: 0, regulars: 0
```

`stet run` doesn't optimize, so use `stet build` or `stet release` for a large log. The other programs on this page run in the same way, and demo/main.stet is a longer one.

## Asking about periods
| Call | What it does |
|-|-|
| `DatedLog(rows, date)` | It keeps the rows in order of date, as `log.rows`. Those of one date stay in the order given. A log serves any number of batches. |
| `log.add(rows, date)` | It adds more rows. |
| `log.report(periods, value, top_size, min_dates)` | It gives each period's `row_count`, `distinct_count`, `regular_count` and `top`. |
| `log.distinct_counts(periods, value)` | It counts the different values in each period. |
| `log.most_common(periods, value)` | It gives each period's most common `value` and its `count`, or none if the period has no rows. A tie goes to the smallest value. |
| `log.answer(periods, empty, add, remove, read)` | It slides a summary of your own from period to period. |
| `log.answer_growing(periods, empty, add, read)` | It does the same for a summary that can't undo an addition, and is cheap to copy. |
| `log.plan(periods)`, `log.growing_plan(periods)` | They tell you what those two calls would cost, before any row is touched. |

- A date is anything with an order, such as a number, a `time.Date` or a Text. For text, write `Period<Text>("2026-02-01", "2026-03-01")`.
- A period includes its `first` and `last` dates, which needn't be in the log.
- A period that runs backward, or has a NaN anywhere in either date, fails the batch with `BadPeriod`, which has the `index` and `period` of the first bad one.
- Printing a `BadPeriod` needs dates that are `Equal`, as every log's are. So a generic function that prints one has to say `Date: Shown + Equal`.
- A row whose date is a NaN, or has one in it, is in no period. Such rows are kept last, in the order given, even when more rows are added.
- A regular is a value that's on at least `min_dates` different dates of the period.
- `top` has up to `top_size` values, each with its `count` of rows. Most rows come first, and ties go smallest value first. A huge `top_size` lists them all, and takes about the time and memory of one that's just large enough.
- A `top_size` below 0, or a `min_dates` below 1, fails with `BadReportOption`.
- `report` and `most_common` need values that have an order, to settle ties. For a variant, pass each case's `name`.
- A failure in one of your functions ends the batch, and is passed on.

## Adding each night's rows
```stet
import local/mo { DatedLog, Period }

data Visit { day: Int, visitor: Text }

fn main() {
  var log = DatedLog([Visit { day: 1, visitor: "Ann" }], visit => visit.day)
  log.add([Visit { day: 3, visitor: "Cy" }, Visit { day: 2, visitor: "Bo" }], visit => visit.day)
  Console.print("{log.distinct_counts([Period(1, 3)], visit => visit.visitor)}")

  log.add([Visit { day: 1, visitor: "Di" }], visit => visit.day)  // This one came late.
  Console.print(log.rows.map(visit => visit.visitor).join(" "))
}
```
```text
[3]
Ann Di Bo Cy
```

- The new rows may be in any order, and there may be none. They go at the end, in order of date, with those of one date in the order given.
- **A late row goes in at its date,** after the old rows of that date. So the log is the one that you'd get by giving all its rows at once.
- **Pass the same `date` that made the log,** or you'll get wrong answers with no warning. It's called once for each new row, in the order given, and not for the old ones. If it fails, the failure is passed on and none of the list is added.
- Later batches and plans see the new rows, and the answers that you already have don't change. A plan borrows its log, so the compiler won't let you run one that was made before an `add`. Make a new one.

## Using a summary of your own
If no ready-made call fits, give the summary of no rows, and functions that add a row to it, remove one and read the answer. If an addition can't be undone, as with a maximum, use `answer_growing`.

```stet
import local/mo { DatedLog, Period }

data Visit { day: Int, minutes: Int }

fn main() {
  visits = [(3, 40), (1, 12), (1, 5), (2, 3)].map(((day, minutes)) => Visit { day, minutes })
  log = DatedLog(visits, visit => visit.day)
  periods = [Period(1, 3), Period(1, 2)]

  totals = log.answer(
    periods,
    empty: 0,
    add: (edit total, visit) => { total += visit.minutes },
    remove: (edit total, visit) => { total -= visit.minutes },
    read: total => total,
  )

  longest = log.answer_growing(
    periods,
    empty: 0,
    add: (edit most, visit) => { most = max(most, visit.minutes) },
    read: most => most,
  )

  Console.print("totals {totals}, longest {longest}")

  plan = log.plan(periods)
  Console.print("{plan.period_count()} periods take {plan.additions} additions")
}
```
```text
totals [60, 20], longest [40, 12]
2 periods take 4 additions
```

A plan has the exact number of `additions` that it will make, and a sliding plan has its `removals` too. Its `period_count()` is the number of answers that it gives. Run it with `plan.answer(empty, add, remove, read)`, as often as you like. A growing plan's `answer` takes no `remove`.

- **`remove` has to undo `add` exactly.** Nothing checks that it does.
- **Rows come and go at both ends of the window,** so `answer` and `answer_growing` are for summaries that ignore order. If yours doesn't, as with a count of inversions, use `plan.answer`. Its `add` and `remove` get a third argument, `:front` or `:back`, and the summary sees the rows in the log's order.
- **Only grow a summary that's cheap to copy,** such as a maximum. For q periods, `answer_growing` and a growing plan may copy it q times, and keep log₂ q copies waiting, so a large one takes minutes. Use a ready-made call or a `report` if one fits. Otherwise slide your summary with `answer`, which never copies it.
- **Don't slide a sum of floats,** since subtracting a float doesn't exactly undo adding it. One huge value, infinity or NaN can spoil the answers of periods that don't have it. Keep totals as integers or Decimals, or use `answer_growing`, which only adds a period's own rows, though in another order.

## Asking about slices of a list
If your items have no dates, ask about ranges of their positions. The warnings above hold here too.

```stet
import local/mo { Plan, Range }

fn main() {
  visitors = ["Ann", "Bo", "Ann", "Cy", "Bo"]
  ranges = [Range(0, 5), Range(1, 3), Range(2, 2)]  // Range(1, 3) is visitors[1..3].
  Console.print("{mo.distinct_counts(visitors, ranges)}")
  Console.print("{mo.most_common(visitors, ranges).map(top => top?.value else "nobody")}")

  plan = Plan(3, [Range(1, 3), Range(0, 2)])
  Console.print("additions: {plan.additions}, removals: {plan.removals}")
}
```
```text
[3, 2, 0]
["Ann", "Ann", "nobody"]
additions: 3, removals: 1
```

| Call | What it does |
|-|-|
| `mo.distinct_counts(items, ranges)` | It counts the different values in each range. |
| `mo.most_common(items, ranges)` | It gives each range's most common `value` and its `count`, or none for an empty range. A tie goes to the smallest value, so the items need an order. |
| `mo.answer(items, ranges, empty, add, remove, read)` | It slides your summary from range to range. |
| `mo.answer_growing(items, ranges, empty, add, read)` | It never removes an item, but copies the summary instead. |
| `Plan(items.size, ranges)` | It has the exact `additions` and `removals` that `answer` would make. |
| `GrowingPlan(items.size, ranges)` | It has the exact `additions` that `answer_growing` would make. |
| `plan.answer(items, empty, add, remove, read)` | It runs a plan, on any list of the size that the plan was made for. A GrowingPlan's takes no `remove`. |
| `plan.item_count()` | It gives that size. |

A range may be empty or repeated. One that runs backward or leaves the list fails the batch with `BadRange`, which says which it was.

## Choosing a call for speed
These times are for five million rows with a million different values. They're from a shared machine with four cores, where one run can be a third slower than the next, so use them to compare the calls.

| Question | Call | Ranges or periods | Time |
|-|-|-|-|
| Distinct visitors | `distinct_counts` | 50,000 | 0.3 to 0.5 s |
| | `answer`, with a List of counts | 50,000 | 5 to 8 s |
| | `answer_growing`, with a Set | 50,000 | 240 s |
| | `distinct_counts` | 200,000 | 0.6 s |
| The most common visitor | `most_common`, if a few come very often | 200,000 | 0.3 s |
| | `most_common`, if none stands out | 200,000 | 5 s |
| The longest visit | `answer_growing` | 200,000 | 0.5 to 0.6 s |
| Who came twice | `answer`, with a List of counts | 200,000 | 5 to 8 s |
| | `answer`, with a Map of names | 200,000 | 160 to 170 s |
| A top ten, and making the log | `report` | 50,000 | 1.5 to 9 s |
| | `report`, with long text for dates and names | 50,000 | up to 13 s |
| A top 1,000 of 1,500 rows | `report` | 50,000 | 1.8 s |
| | Counting and sorting from scratch, on one core | 50,000 | 6 s |

- **Use a ready-made call if one fits.** Those run on all cores. In the batches of 200,000, the calls need up to 100 MB beside the log.
- **Number your values before you call `answer`,** and count them in a List. Your functions run on one core, about 1.4 billion times in a batch of 200,000, so they're nearly all of its time.
- **To ask several things about the same ranges, make one plan** and run it for each. A plan spends up to 2 µs of CPU a range to find a short route, which saves a quarter of the moves.

An `add` has to shift the old rows that are dated after its earliest new one. **So add a backlog of old days as one list.** These times are for adding five million rows over a thousand nights.

| How the rows come | Time |
|-|-|
| The days are in order. Making the log in one go takes about as long. | 0.3 s |
| Every night has a row that's a week late. | 0.4 s |
| Every night has a row that's a month late. | 0.7 s |
| Every night has a row dated day 0, or the newest day comes first. | 16 s |
| Every night has hundreds of old dates. | 32 s |

To time the calls on your own machine, run these in this folder.

```sh
stet build slow/site_log.stet && tmp/site_log distinct common returning longest
stet build test/full_log.stet && tmp/full_log full
stet build test/long_tops.stet && tmp/long_tops full
stet build slow/nightly_log.stet && tmp/nightly_log full
```

## What's proved
The compiler proves the rules in this section for every input, within the limits that are listed at its end.

**Your own summary** is run by `answer`, `answer_growing` or either kind of plan. These rules are proved of the package's record of each addition, removal and read. That your functions are called just as the record says is only tested.
- A batch is refused exactly when one of its ranges isn't a slice of the list, and before anything is added. The failure names the first such range.
- There's one answer for each range, in the order asked. Each is read once, when the window holds exactly that slice, in the list's order.
- An item is only removed when it's in the window, at the end that's named.
- A summary only ever holds items of one range, so an item that's in no range is never added.
- A batch that finishes makes exactly the additions and removals that its plan gave.
- A plan never adds more items than summarizing each slice from scratch would.
- A growing batch of q ranges that finishes has copied your summary at most q times. No more than log₂ q copies are ever kept waiting.
- Planning always ends, with a route that has each range once. It can't panic, unless its moves are too many to count in 64 bits or the stack runs out.

**The ready-made calls** can't panic. They refuse just the bad batches, naming the first bad range, and otherwise answer each range in the order asked:
- `distinct_counts` gives the number of different values in the slice.
- `most_common` gives none just for an empty range. Otherwise it gives a value with its true count, and no other value is there more often, or as often and smaller.

**A dated log** keeps these rules.
- It has each row that you gave exactly once, in order of date, and rows of one date are in the order given.
- After `add`, it has each old and new row exactly once, with its own date, in order of date. Rows of one date are the old ones in their order, and then the new ones in the order given.
- Rows with a NaN in their date come after all the others, and keep their order as if they had one date.
- If `add` fails, the log is as it was. It can't fail unless your `date` can.
- A period gets every row that's dated within it, and no other.
- A batch is refused exactly when a period runs backward or has a NaN in a date, or a report's `top_size` is below 0 or its `min_dates` below 1. That's before any row is added to a summary or asked for its value. The failure names the first bad period.
- The rules above on answers, additions, removals and copies hold for periods as they do for ranges.
- There's one report for each period, in the order asked, with its true numbers of rows, different values and regulars. Its top has the `top_size` values with the most rows, or all of them if there are fewer. Their counts are true, most rows come first, and ties go smallest value first.

### Where the proofs stop
- **They trust your functions.** `date` and `value` have to give the same result for the same row, `log.add` has to get the `date` that made the log, and your `remove` has to undo your `add`. Nothing checks these, and breaking one gives wrong answers with no warning.
- **They're for a few types.** Other types run the same code, but aren't proved.
  - Your own summary is proved for any functions on Ints, and the ready-made calls for Ints and Texts.
  - A log is proved for rows that are Ints. Making it, adding to it and reporting on it are proved for dates that are an Int, a Text, a float, or a pair of an Int and a float. Its other calls are proved for Int dates.
- **They only rule out some panics.** Your own functions can still panic.
  - Running a plan for ranges can't panic, for a sum and a maximum (proved.stet).
  - Making a log, adding to it, its reports and its ready-made answers can't panic unless the stack runs out, for rows that are pairs of Ints.
- They count the copies that the package asks for. How many are really in memory is only tested (test/waiting_summaries.stet).
- They take Stet's own library to be right.
- If your program's claims rest on these, its release proves them again, and may not get as far. It can show `claim never panics` of `distinct_counts`, but not of `most_common`. A program that says `must not panic` can't use the package, though one that says `must only panic explicitly` can.

## What's only tested
- The route is short: under n√q moves for each shape of batch in tests/routes.tests. Nothing is proved about time or memory.
- On short ranges, `most_common` takes at most a few times as long as numbering the list and counting each slice from scratch (test/short_ranges.stet).
- A long top on many short periods that overlap takes at most one and a half times as long as counting and sorting each from scratch (test/long_tops.stet).
- A failure in one of your functions ends the batch, and is passed on.
- Adding a thousand days one at a time, oldest first and with no row over a day late, takes at most a few times as long as making that log in one go (test/nightly_log.sh).
- Newest first, or with a very old row each night, it takes at most twice as long as inserting each night's rows and dates at the front of two plain lists. With old dates scattered all through the log, it takes at most four times as long (test/nightly_log.sh).
- A log that was added to equals the one made at once. That follows from the order that's proved of each, but the two are only compared in tests.
- `date` is called once for each row, in the order given, and `value` once for each row that's in some period.
- A `top_size` as large as an Int can be doesn't run out of memory.
- The programs on this page print what's shown (test/readme.sh).
- A program can import the package, use it on types of its own, rest its own claims and indexes on the package's claims, and be released (test/*importer.sh).

The tests also compare each call with answers from scratch, on generated batches and on a sample of fifty thousand ranges of a million items (test/full_size.stet). They do the same for reports on five million rows (test/full_log.stet).

## What's checked at run time
Running a plan on a list of another size panics, and so does planning a batch whose moves are too many to count in 64 bits.
