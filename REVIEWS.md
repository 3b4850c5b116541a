# Reviews

## 2027-01-09, at 834ed2e
One bug was found. Rows count from 0.

### Bug: decimals can wipe out a table that's one step from valid
With trusted groups and 2 decimals, `repair_correlations` can move correlations by 0.8 without warning, when changing one entry by 0.01 or 0.02 would do.

**Input.** Take 30 rows with ones on the diagonal, and 0.97 × cos(3(i − j)), in radians and rounded to 2 decimals, at every other (i, j). That table meets a floor of 0.01, by exact arithmetic. Change (0, 29) and (29, 0) from 0.55 to 0.57, which breaks the floor. Repair it with floor 0.01, the groups 0 to 14 and 15 to 29, and 2 decimals.

**The right answer** is within a few hundredths of the input. The ticket says "keep it close", and NOTES.md that it "returns others that are close". The unrounded answer moves nothing by more than 0.002. Putting 0.55 back gives a table that has 2 decimals, keeps both groups, meets the floor and is within 0.02 of that answer.

**What it did.** It returned 0.16 at (1, 24), which was 0.96, and -0.18 at (2, 24), which was -0.97. It moved 202 of the 225 entries between the groups by more than 0.1. With no groups, it moves nothing by more than 0.01.

README.md and NOTES.md admit such answers beside a group with almost no room above the floor, where few decimals fit. But here close ones do fit, and leaving room, as README.md advises, doesn't prevent it:
- Repair the 200 rows of cos(i − j) with floor 0.01, no groups and 2 decimals. Change (0, 199) and (199, 0) from -0.44 to -0.43. Repair it in the same way again, but trust each run of 10 rows. Each group is at least 0.039 above the floor, and the unrounded answer moves nothing by more than 0.0001. With 2 decimals, an entry moves by 0.66.
- Take 200 rows with ones on the diagonal, 0.94 × cos(i − j) within the groups 0 to 99 and 100 to 199, and cos(i − j) between them. With floor 0.01, each group has 0.05 of room. With 2 decimals, (69, 179) is -0.02 where the unrounded answer has -0.94. README.md's worst figure for that room and size is 0.20, from groups of three. I don't know the closest table that fits this one.

### For the owner to decide
README.md or NOTES.md names each of these gaps, and each can hurt without warning.
1. **Should decimals fail when they can't stay close?** This is the second open question in NOTES.md. Beside a group that touches the floor, entries between rows that are in no group move too, which README.md doesn't say. In tables of 5 rows with one such group of three, the entry between the other two was up to 0.42 off.
2. **Should a difference in the last digit make a valid table need repair?** This is the first open question. With floor 1e-9 and 3 decimals, [[1e-4, 4.5e-5], [4.5e-5, 1e-4]] comes back untouched. If one side is 4.500000000000001e-5, as computing the two sides separately can leave it, the correlation of 0.45 becomes 0.
3. **Should a table with only one triangle filled in be refused?** Reports often print them so. Both repairs average it with the zeros, which halves every entry, even a trusted one. [[1, 0.9, 0.8], [0, 1, 0.7], [0, 0, 1]] with floor 1e-9 and the group [0, 1] gives 0.45, 0.4 and 0.35.

I also saw the documented behavior of `is_at_least` on very thin matrices, of magnified rounding in a log-Euclidean blend, and of `repair` in mixed units. The owner has already ruled on those.

### What else was tried, with no bug found
All of it went through a built caller that isn't committed.
- 140,000 tables of up to 20 rows, with ties, twin rows, mixed units, groups, floors from 1e-300 to 1, and 0 to 12 decimals. None failed. Kept entries were exact, rounded ones could be typed and were never -0, and a second repair changed nothing. Reordering the rows left the unrounded answer within its stated accuracy. Those of up to 12 rows met the floor by exact arithmetic.
- 36,000 tables of up to 40 rows whose nearest answer was chosen first. The worst errors were 3.5e-7, and 0.00034 beside a thin group, both as promised.
- 421 tables of 200 rows, with groups of 2 to 199. None failed, and the slowest call took 8 s. One table of 500 rows took 15 s.
- 4,300 sets of matrices of up to 6 rows, against 90-digit powers, logarithms, exponentials and repairs, accurate distances, and accurate and log-Euclidean blends and means. One log-Euclidean mean in very mixed units failed openly.
- 13,000 means of very thin matrices by each method. Only log-Cholesky refused any, nearly a quarter of them.
- A mean of 120,000 matrices, and the largest and smallest floats as entries, weights, floors and exponents. Nothing panicked.
