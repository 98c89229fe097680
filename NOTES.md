# Notes

## Open questions
None.

## Rules that must always hold
1. Each answer is the one that I'd get by summarizing that slice from scratch, whatever else I asked.
2. I get one answer for each range, in the order that I asked.
3. I'm never told to remove an item that isn't in the window.
4. I know exactly how many additions and removals there will be before any is made.
5. The window travels a short way, and never adds more items than starting each slice from scratch would.
6. A range that isn't a slice of my list is refused before any of my functions is called.
7. A period's answer comes from exactly the rows dated within it, each once, whatever order I gave them in.
8. Each report is the one that I'd get by counting that period's rows from scratch, in the order that I asked, whatever else I asked.
9. Every rule for ranges holds for periods too.

## Other rules
- A caller's summary only ever holds part of one range that was asked, so an item that's in no range is never added.
- The last window isn't emptied, so a plan has that many fewer removals than additions.
- `read` is called once for each range, even an empty or repeated one, in the order visited and not the order asked.
- A dated log keeps every row, in order of date, and rows of one date stay in the order given.
- A period includes both its dates. One whose first date is after its last fails the batch, even if no row is near it, and the first such is named.
- A report's regulars are the values on at least D different dates of the period. Its top K has most rows first, and ties go smallest value first, also at the cut.
- K below 0, or D below 1, is refused, even for a batch of no periods. If a period is bad too, that's the failure that's given.
- The function that gets a row's value is called once for each row that's in some period, in the log's order, and for no other row.
- A row whose date is a float's NaN, or has one in it, is kept last and is in no period. A period is refused unless its first date is at or before its last, so a NaN for either is refused.
