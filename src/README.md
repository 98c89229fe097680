# Reading src/

## Two habits that look odd
Both are for the sake of programs that import the package. Each file that has one gives the reason in a line, where it first comes up.

- **Many functions claim a size that a longer claim implies.** A guard's proof only follows short claims. So without `claim result.size == ranges.size`, a program that has to prove its indexes couldn't prove `answers[i]`. test/strict_importer.sh releases such programs.
- **Many functions are `internal` where their neighbors are `pub`.** An importer's release proves again each `proved require` that's on a `pub` function, with all that it rests on. That takes minutes and may fail, so a function that has one is `internal`. test/importer.sh releases such a program. A few members of the plans are `internal` for a plainer reason: users hold those types, and could call whatever is `pub`.

## Where things are
| Job | Files |
|-|-|
| Checking what's asked | range, period |
| Choosing an order | order, curve, nearest, tour, and tree for a growing summary |
| A caller's own summary | sliding, growing, period_plans, route, window, tracked |
| A dated log | dated and its parts in dated/, dates, late, insertion, covered |
| Tallies of numbered values | ids, tally, counts, flat, grouped, standing, and legs to slide them on all cores |
| Distinct counts | distinct |
| The most common value | common, leader and frequent by position, and leading_ids and leading by id |
| Reports | report, regulars, top, shortlist |
| Lemmas | chunks, and the parts in proofs/ |
