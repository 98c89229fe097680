# Reviews

## 2027-01-08, after `log.add`
**No bug found.**

### What I tried
All of it was from a separate project that added the package.
- 8,436 drawn logs, each built by up to six adds of up to 60,000 rows, with late rows, empty lists, many ties and a failing `date` before each add. After each add I compared the rows, reports, ready-made answers, own summaries and both plans' move counts with those from scratch (a sample of the periods, for the largest logs). There were six types of date and six of value, including empty, accented and NUL text.
- Dates that are NaN, infinite or -0.0; rows that are optional or can't be copied; adding a log's rows to itself; and extreme ranges, `top_size` and `min_dates`.
- Copies of a log and earlier answers don't change after an add. Using an earlier plan, or an earlier report that borrows its names from the rows, doesn't compile.
- Thirteen shapes of batch on five million items. With 50,000 or a million ranges, no route was over 0.66 n√q moves, planning took under 1 s and no ready-made call took over 5 s.
- Reports on five million rows and 50,000 periods, for three crowds and three lengths of period. A top ten took up to 2.7 s, and a top 400 up to 11 s.
- README.md's examples pass.

### For the owner to decide
README.md or NOTES.md names each of these, so I don't count them as bugs.

1. **With old dates, adding can take over a hundred times as long as making the log in one go.** The ticket wants "at most a few times as long", which only holds if the days come nearly in order. One go took 0.2 to 0.6 s. These are 1,000 adds of 5,000 rows, and each gave the right log:

   | The rows | All the adds |
   |-|-|
   | Days in order | 0.26 s |
   | One row a night is 30 days late | 2.2 s |
   | Days shuffled | 31 s |
   | Newest day first | 63 s |
   | Days in order, but one row a night is dated day 0, as from a broken clock | 66 s |

   A real night's add still averages under 0.1 s. It hurts someone who replays a history in one run. Should the goal cover that?
2. **A different `date` in `add` gives wrong answers with no warning.** I made a log by `v => v.day`, and added a row of day 6 named "c" by `v => v.name.size`. The period 6 to 6 then had no visitors, and 1 to 1 had one. Mixing up two date fields, or seconds and milliseconds, would do the same. Is README.md's "Pass the same `date`" enough?
3. **A late row goes in at its date,** where the ticket says "at the end of the log". This is NOTES.md's open question. Periods got the right rows in every case that I tried.

A sliding sum of floats can still be wrong: of 1e18, 1, 2, the ranges 0..3 and 1..3 gave 0 for the second, and not 3. The owner has settled that a removal has to undo an addition exactly, and README.md warns of it.
