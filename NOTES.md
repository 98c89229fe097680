# Notes

## Open questions
- **Which value is the most common when several tie?** SPEC.md doesn't say. The smallest is returned, since that depends on the slice alone, and not on the path that the window took.
- **May a summary depend on the order of its items?** SPEC.md has one function to add an item, but a window grows at both ends. The short calls are for summaries that ignore order. A plan also tells its functions which end is changing, so the others can be right too.
- **Do the ready-made calls have to use Mo's algorithm?** I read SPEC.md as saying so, and they do slide a window along its order. But nobody can see their moves, so they take their own route, in parts on several cores, and a plan's counts are only for a caller's own summary.

## Rules that must always hold
1. Each answer is the one that I'd get by summarizing that slice from scratch, whatever else I asked.
2. I get one answer for each range, in the order that I asked.
3. I'm never told to remove an item that isn't in the window.
4. I know exactly how many additions and removals there will be before any is made.
5. The window travels a short way, and never adds more items than starting each slice from scratch would.
6. A range that isn't a slice of my list is refused before any of my functions is called.

## Other rules
- A caller's summary only ever holds part of one range that was asked, so an item that's in no range is never added.
- The last window isn't emptied, so a plan has that many fewer removals than additions.
- `read` is called once for each range, even an empty or repeated one, in the order visited and not the order asked.
