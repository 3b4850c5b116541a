# Reviews
Each review is of the commit that it names. The bugs in these two have since been fixed, and their questions decided (see NOTES.md).

## 2027-01-09, at 834ed2e
One bug was found. Rows count from 0.

### Bug: decimals can wipe out a table that's one step from valid
With trusted groups and 2 decimals, `repair_correlations` can move correlations by 0.8 without warning, when changing one entry by 0.01 or 0.02 would do.

**Input.** Take 30 rows with ones on the diagonal, and 0.97 × cos(3(i − j)), in radians and rounded to 2 decimals, at every other (i, j). That table meets a floor of 0.01, by exact arithmetic. Change (0, 29) and (29, 0) from 0.55 to 0.57, which breaks the floor. Repair it with floor 0.01, the groups 0 to 14 and 15 to 29, and 2 decimals.

**The right answer** is within a few hundredths of the input. The ticket says "keep it close", and NOTES.md that it "returns others that are close". The unrounded answer moves nothing by more than 0.002. Putting 0.55 back gives a table that has 2 decimals, keeps both groups, meets the floor and is within 0.02 of that answer.

**What it did.** It returned 0.16 at (1, 24), which was 0.96, and -0.18 at (2, 24), which was -0.97. It moved 202 of the 225 entries between the groups by more than 0.1. With no groups, it moves nothing by more than 0.01.

README.md and NOTES.md admit such answers beside a group with almost no room above the floor, where few decimals fit. But here close ones do fit, and leaving room, as README.md advises, doesn't prevent it:
- Repair the 200 rows of cos(i − j) with floor 0.01, no groups and 2 decimals. Change (0, 199) and (199, 0) from -0.44 to -0.43. Repair it in the same way again, but trust each run of 10 rows. Each group is at least 0.039 above the floor, and the unrounded answer moves nothing by more than 0.0001. With 2 decimals, an entry moves by 0.66.
- Take 200 rows with ones on the diagonal, 0.94 × cos(i − j) within the groups 0 to 99 and 100 to 199, and cos(i − j) between them. With floor 0.01, each group has 0.05 of room. With 2 decimals, (69, 179) is -0.02 where the unrounded answer has -0.94. README.md's worst figure for that room and size is 0.20, from groups of three. I don't know the closest table that fits this one.

### For the owner to decide
README.md or NOTES.md names each of these gaps, and each can hurt without warning.
1. **Should decimals fail when they can't stay close?** This is the second open question in NOTES.md. Beside a group that touches the floor, entries between rows that are in no group move too, which README.md doesn't say. In tables of 5 rows with one such group of three, the entry between the other two was up to 0.42 off.
2. **Should a difference in the last digit make a valid table need repair?** This is the first open question. With floor 1e-9 and 3 decimals, [[1e-4, 4.5e-5], [4.5e-5, 1e-4]] comes back untouched. If one side is 4.500000000000001e-5, as computing the two sides separately can leave it, the correlation of 0.45 becomes 0.
3. **Should a table with only one triangle filled in be refused?** Reports often print them so. Both repairs average it with the zeros, which halves every entry, even a trusted one. [[1, 0.9, 0.8], [0, 1, 0.7], [0, 0, 1]] with floor 1e-9 and the group [0, 1] gives 0.45, 0.4 and 0.35.

I also saw the documented behavior of `is_at_least` on very thin matrices, of magnified rounding in a log-Euclidean blend, and of `repair` in mixed units. The owner has already ruled on those.

### What else was tried, with no bug found
All of it went through a built caller that isn't committed.
- 140,000 tables of up to 20 rows, with ties, twin rows, mixed units, groups, floors from 1e-300 to 1, and 0 to 12 decimals. None failed. Kept entries were exact, rounded ones could be typed and were never -0, and a second repair changed nothing. Reordering the rows left the unrounded answer within its stated accuracy. Those of up to 12 rows met the floor by exact arithmetic.
- 36,000 tables of up to 40 rows whose nearest answer was chosen first. The worst errors were 3.5e-7, and 0.00034 beside a thin group, both as promised.
- 421 tables of 200 rows, with groups of 2 to 199. None failed, and the slowest call took 8 s. One table of 500 rows took 15 s.
- 4,300 sets of matrices of up to 6 rows, against 90-digit powers, logarithms, exponentials and repairs, accurate distances, and accurate and log-Euclidean blends and means. One log-Euclidean mean in very mixed units failed openly.
- 13,000 means of very thin matrices by each method. Only log-Cholesky refused any, nearly a quarter of them.
- A mean of 120,000 matrices, and the largest and smallest floats as entries, weights, floors and exponents. Nothing panicked.

## 2027-01-09, at c9fe66f
Two new bugs were found. Both need a correlation far outside -2 to 2, such as the 1e20 that NumPy's masked arrays fill a missing value with. README.md and NOTES.md let `repair_correlations` fail openly on those, but not answer wrongly.

### Bug 1: one huge entry can wipe out other correlations, without warning
**Input.** Repair these rows with floor 0.01, the group [0, 1] and no decimals.

```
[[1, 0.982, 0.8, 1e20], [0.982, 1, 0.9, -0.1], [0.8, 0.9, 1, 0.9], [1e20, -0.1, 0.9, 1]]
```

**The right answer** is an open failure, or has 0.85, 0.9 and 0.85 at (2, 0), (2, 1) and (2, 3), within the promised 0.001. The huge entry takes (0, 3) to its limit of 0.99, which makes rows 0 and 3 twins. So their 0.8 and 0.9 with row 2 are averaged, and (2, 1) can stay. A separate 160-digit solver agrees, and so does the package if 1e20 is replaced by 999 or 1e12.

**What it did.** It succeeded, with about 4e-9 in all three places, so row 2 lost every correlation. With 2 or 3 decimals it gives 0.

Of 1,500 such tables of 3 to 5 rows, half of them with 1e20, 376 were answered more than 0.001 off. It was only seen with a group within 0.01 of the floor. Smaller entries can do it too: [[1, -0.99, 1e8, -0.7], [-0.99, 1, 1e8, 1e8], [1e8, 1e8, 1, 0.48], [-0.7, 1e8, 0.48, 1]], with the same floor and group, gets 0.160 at (2, 3) where 0.140 is right.

### Bug 2: one huge entry makes a repair run for minutes, and then fail
**Input.** Take 200 rows with 0.5 to the power of |i − j|, rounded to 2 decimals, at each (i, j). That table meets a floor of 0.01. Put 1e20 at (0, 199) and (199, 0), and repair it with that floor and no groups.

**The right answer** is a table or a failure within seconds. README.md gives 0.3 s for this size and 8 s at worst, and the ticket says "200 rows should still take seconds at most". With -999999999 in that place it takes 0.2 s.

**What it did.** It ran for 126 s on an idle machine, and then said "the iteration didn't settle on an answer", which doesn't lead the user to the entry. The same failure began at entries of 1e8 in tables of up to 20 rows, and met over a quarter of those with -999999999 and no groups.

### The last review's bug happens with 3 decimals too
README.md's warning names only 2. Take 30 rows of cos(i − j), rounded to 3 decimals, and repair them with floor 0.01 and 3 decimals. Change (0, 29) and (29, 0) from -0.739 to -0.74. Repair that in the same way, but trust the groups 0 to 14 and 15 to 29, which are about 0.0005 above the floor. Undoing the change would fit, and is within 0.001 of the unrounded answer. But (0, 22) goes from -0.988 to -0.013. A like table with 4 decimals was 0.65 off.

### For the owner to decide
The last review's three questions are still open. These gaps are named in README.md or NOTES.md too.
1. **Should a correlation far outside -2 to 2 be refused, with its position?** It's more likely a mark for a missing value than a measurement. Even where the answer is the nearest, as with 999 in bug 1's table, the mark silently becomes a correlation of 0.99 and drags others with it.
2. **Should decimals fail if one variance is too small for them?** README.md says that "neighbors move", but not how far. [[1, 0.99, 0.0094], [0.99, 1, 0.01], [0.0094, 0.01, 0.0001]] with floor 0.01, the group [0, 2] and 2 decimals gets 0.31 at (0, 1), where the unrounded answer has 0.974. No close table has those decimals, though the group is 0.05 above the floor.

### What else was tried, with no bug found
All of it went through a built caller that isn't committed, in a project that added the package as README.md says. README.md's three examples print what they say.
- 6,000 repairs of up to 10 rows, mostly with thin groups, against a separate 70-digit solver. The worst errors were 1.9e-7, and 0.00033 beside a thin group, both as promised. With entries of up to 1e7, some 3,000 more all got answers, and those of up to 6 rows were checked to be as accurate.
- 20,000 repairs with decimals and no groups, with ties and mixed units. None failed, or was more than about 3 steps of the last decimal off. Nor were 1,200 tables of up to 200 rows that were one step from valid, until groups were trusted.
- 300 tables of 200 rows with large groups, mixed units and 2 to 12 decimals. None failed, and the slowest took 7.4 s.
- 8,000 pairs of up to 9 rows, against 150-digit axes, roots, inverses, log determinants, the faster distances, and log-Cholesky blends and means. Comparisons of near ties were held to exact arithmetic.
- 30,000 means with repeats, near repeats and weights down to 1e-320, in two orders, and 100,000 sets of blends and means of matrices with equal determinants. The accurate method refused none.
- 100,000 calls of `repair` on singular and indefinite rows, with floors from 1e-300 to 1,000. None failed, and a second repair changed nothing. After a floor too small to show beside the diagonal, `inverse` can fail openly.
- 21 families, such as Hilbert, kernel and graph matrices, at up to 256 rows, and four at 1,000 rows, where the slowest call took 21 s. Log-Cholesky often refused to blend the thin ones, as README.md warns.
