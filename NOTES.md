# Notes

## Open questions
- **Which value is the most common when several tie?** SPEC.md doesn't say. The smallest is returned, since that depends on the slice alone, and not on the path that the window took. The price is that `most_common` can't take variants or optionals, which have no order. Returning the one that comes first in the slice would allow them, but needs another algorithm.
- **May a summary depend on the order of its items?** SPEC.md has one function to add an item, but a window grows at both ends. The short calls are for summaries that ignore order. A plan also tells its functions which end is changing, so the others can be right too.
- **Does "equal summarizing each slice from scratch" cover a `remove` that doesn't exactly undo `add`?** I take it not to. A sliding sum of the floats 1e18, 1 and 2 can give -1 for an empty range. README.md warns of it, and points to `answer_growing`.
- **Should a program that says `must not panic` be able to import the package?** It can't now. Every guard would need a proof from short claims, and a batch with too many moves would have to fail and not panic.
- **Do the ready-made calls have to use Mo's algorithm?** I read SPEC.md as saying so, and they do slide a window along its order. But nobody can see their moves, so they take their own route, in parts on several cores, and a plan's counts are only for a caller's own summary.

## Rules that must always hold
1. Each answer is the one that I'd get by summarizing that slice from scratch, whatever else I asked.
2. I get one answer for each range, in the order that I asked.
3. I'm never told to remove an item that isn't in the window.
4. I know exactly how many additions and removals there will be before any is made.
5. The window travels a short way, and never adds more items than starting each slice from scratch would.
6. A range that isn't a slice of my list is refused before any of my functions is called.

## Other rules
- A caller's summary only ever holds part of one range that was asked, so an item that's in no range is never added.
- The last window isn't emptied, so a plan has that many fewer removals than additions.
- `read` is called once for each range, even an empty or repeated one, in the order visited and not the order asked.
