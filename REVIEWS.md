# Reviews

## 2027-01-08, after `log.add`
**No bug found.**

### What I tried
All of it was from a separate project that added the package.
- 8,436 drawn logs, each built by up to six adds of up to 60,000 rows, with late rows, empty lists, many ties and a failing `date` before each add. After each add I compared the rows, reports, ready-made answers, own summaries and both plans' move counts with those from scratch (a sample of the periods, for the largest logs). There were six types of date and six of value, including empty, accented and NUL text.
- Dates that are NaN, infinite or -0.0; rows that are optional or can't be copied; adding a log's rows to itself; and extreme ranges, `top_size` and `min_dates`.
- Copies of a log and earlier answers don't change after an add. Using an earlier plan, or an earlier report that borrows its names from the rows, doesn't compile.
- Thirteen shapes of batch on five million items. With 50,000 or a million ranges, no route was over 0.66 n√q moves, planning took under 1 s and no ready-made call took over 5 s.
- Reports on five million rows and 50,000 periods, for three crowds and three lengths of period. A top ten took up to 2.7 s, and a top 400 up to 11 s.
- README.md's examples pass.

### For the owner to decide
README.md or NOTES.md names each of these, so I don't count them as bugs.

1. **With old dates, adding can take over a hundred times as long as making the log in one go.** The ticket wants "at most a few times as long", which only holds if the days come nearly in order. One go took 0.2 to 0.6 s. These are 1,000 adds of 5,000 rows, and each gave the right log:

   | The rows | All the adds |
   |-|-|
   | Days in order | 0.26 s |
   | One row a night is 30 days late | 2.2 s |
   | Days shuffled | 31 s |
   | Newest day first | 63 s |
   | Days in order, but one row a night is dated day 0, as from a broken clock | 66 s |

   A real night's add still averages under 0.1 s. It hurts someone who replays a history in one run. Should the goal cover that?
2. **A different `date` in `add` gives wrong answers with no warning.** I made a log by `v => v.day`, and added a row of day 6 named "c" by `v => v.name.size`. The period 6 to 6 then had no visitors, and 1 to 1 had one. Mixing up two date fields, or seconds and milliseconds, would do the same. Is README.md's "Pass the same `date`" enough?
3. **A late row goes in at its date,** where the ticket says "at the end of the log". This is NOTES.md's open question. Periods got the right rows in every case that I tried.

A sliding sum of floats can still be wrong: of 1e18, 1, 2, the ranges 0..3 and 1..3 gave 0 for the second, and not 3. The owner has settled that a removal has to undo an addition exactly, and README.md warns of it.

## 2027-01-08, a second look
**One small bug found.** It needs a date of several parts, one of which is a float.

### The bug: a period with a NaN inside a date isn't refused, and gets rows that aren't within it
```stet
nan = 0.0 / 0.0
log = DatedLog([(1, 5.0), (2, 0.0)], row => row)  // Each date is a day and an hour.
log.distinct_counts([Period((1, nan), (2, 9.0))], row => row.0)
```
- **The right answer** is `BadPeriod`, with index 0. NOTES.md says that a NaN for either date is refused, and for a row it counts a date that "has one in it" as a NaN. If that isn't meant for periods, the answer is `[1]`, by rule 7: `(1, nan) <= (1, 5.0)` is false, so only day 2's row is within the period.
- **The program gave `[2]`,** with no warning. It did the same with a record that `is Ordered` as the date.
- Other calls do it too. With a third row (2, 7.0), `answer_growing` for `(1, nan)` to `(2, nan)` was given the row (1, 5.0), where filtering by `first <= date <= last` gives none. Of 20,000 drawn reports, 2,432 had such a period and were accepted, and 1,210 of those had another `row_count` than that filter.
- `(1, nan)` to `(1, 9.0)` is refused, as it should be. Every period with no NaN was right, and so was every log's order.

### What I tried
All but the last was from separate projects that added the package. Nothing else gave a wrong answer.
- Six programs made by `stet release`, each with its own types of date and value, such as Timestamp, Moment, F32, Decimal, bytes, tuples and records. Each compared every call by period with answers from scratch, on 120 logs of up to 70,000 rows. That included optional answers, and a Deque that checks each removal and its end.
- Four releases under `must only panic explicitly`, which index the answers of every call by period.
- Twelve callers of one log on several threads, eight tasks whose functions wait, calls from a canceled task, a batch inside another's `read`, and a failure at each of a growing batch's first 2,999 additions.
- Both plans for 432 shapes of batch on five million items, with 5 to 400,000 ranges. From 60 ranges up, no route was over 0.79 n√q moves. With 5, one was 1.22 n√q. Planning took at most 0.6 s.
- Reports and `most_common` on moving windows of 100 to 500,000 rows, for seven crowds of five million rows. With a top ten, none took over 2 s.
- Five million adds of one row each took 0.4 s. A thousand nights with one date in ten a NaN took 3 s, against 0.5 s in one go.
- The timings in README.md. Its 26 logs and batches took 1.7 to 7.4 s here, so all were within the ten seconds that were asked for. Its table's four quick rows took about twice as long as it says, which may just be this machine.

### For the owner to decide
The first review's three questions still stand. These two gave the right answers, slowly.

1. **A large summary makes `answer_growing` take minutes.** I counted the distinct values in 50,000 drawn ranges of five million items, with a million values. Growing a Set took 227 s, and growing a List of counts 50 s. Sliding that List by `answer` took 5 s. README.md says how many copies are made, but only the comments in the code say that the mode is for a summary that's cheap to copy. Should README.md warn of it?
2. **A long top on short periods is slower than counting from scratch.** With five million rows, a million values and 50,000 moving periods of 1,500 rows, a top 1,000 took 18 s on four cores. Counting and sorting each period on one core took 5 s, though that found just the top. Listing all the values, for 20,000 periods, took 8 s against 2 s. README.md says that a huge `top_size` "costs no more than" listing them all. Is that meant of time, or only of memory?
