# Notes

## Open questions
- **May printing a `BadPeriod` need dates that are `Equal`?** Its text has to tell a NaN from a backward period, which takes comparing a date with itself. Every log's dates can be compared. But a user's generic function that prints a `BadPeriod<Date>`, and says only `Date: Shown`, has to add `+ Equal`, though programs should need no change. A new field would instead break every pattern that lists `index` and `period`, so this seemed the lesser harm.

## Rules that must always hold
1. Each answer is the one that I'd get by summarizing that slice from scratch, whatever else I asked.
2. I get one answer for each range, in the order that I asked.
3. I'm never told to remove an item that isn't in the window.
4. I know exactly how many additions and removals there will be before any is made.
5. The window travels a short way, and never adds more items than starting each slice from scratch would.
6. A range that isn't a slice of my list is refused before any of my functions is called.
7. A period's answer comes from exactly the rows dated within it, each once, whatever order I gave them in.
8. Each report is the one that I'd get by counting that period's rows from scratch, in the order that I asked, whatever else I asked.
9. Every rule for ranges holds for periods too.
10. Adding never loses or repeats a row, old or new.
11. If adding fails, my log is as it was.
12. Every period is either refused, or answered from exactly the rows dated within it, whatever my dates are made of.
13. A late row goes in at its date, after the old rows of that date.
14. However late my rows come, my log is the one that I'd get by giving them all at once.

## Other rules
- A caller's summary only ever holds part of one range that was asked, so an item that's in no range is never added.
- The last window isn't emptied, so a plan has that many fewer removals than additions.
- `read` is called once for each range, even an empty or repeated one, in the order visited and not the order asked.
- A report's `top_size` and `min_dates` are checked even for a batch of no periods. If a period is bad too, that's the failure that's given.
- The function that gets a row's value is called in the log's order, and never for a row that's in no period, so such a row can't fail a batch.
- A row whose date is a float's NaN, or has one in it, is in no period. Such rows are kept last, in the order given, even when more rows are added.
- The text of a bad period's failure ends "which has a NaN" if it has one, even if it also runs backward, and otherwise "which runs backward".
