# Notes

## Rules that must always hold
Every rule for ranges holds for periods too.

1. Each answer or report is the one that I'd get by summarizing that slice from scratch, whatever else I asked.
2. I get one answer or report for each range, in the order that I asked.
3. I'm never told to remove an item that isn't in the window.
4. I know exactly how many additions and removals there will be before any is made.
5. The window travels a short way, and never adds more items than starting each slice from scratch would.
6. A range that isn't a slice of my list is refused before any of my functions is called.
7. Every period is either refused, or answered from exactly the rows dated within it, each once, whatever order I gave them in and whatever my dates are made of.
8. However late my rows come, my log is the one that I'd get by giving them all at once. No row is lost or repeated, and a late row goes in at its date, after the old rows of that date.
9. If adding fails, my log is as it was.

## Other rules
- The last window isn't emptied, so a plan has that many fewer removals than additions.
- `read` is called in the order that the ranges are visited, and not the order asked. An empty or repeated range is read too.
- A report's `top_size` and then its `min_dates` are checked, even for a batch of no periods. If a period is bad too, that's the failure that's given.
- The function that gets a row's value is called in the log's order, and never for a row that's in no period, so such a row can't fail a batch.
- The text of a bad period's failure ends "which has a NaN" if it has one, even if it also runs backward, and otherwise "which runs backward".
