# Notes

## Open questions
None.

## Rules that must always hold
1. Every matrix that I get back is exactly symmetric.
2. Every positive definite matrix that I get back passes the positivity check. Otherwise the call fails and says why.
3. A matrix that passes the positivity check really does stretch positively in every direction.
4. A blend never swells or collapses: its determinant stays between those of its inputs, within rounding.
5. Repair leaves my matrix untouched if it already meets the floor, and anything that it changes then meets the floor. What it returns is never more than a millionth of the floor short.
6. If I'm told that one matrix is larger than another, there's no direction in which it isn't.
7. When I repair correlations, my variances and trusted entries come back exactly as I gave them, or the call fails and says why.
8. What that repair returns is exactly symmetric, passes the positivity check and meets the floor, which applies to its correlations. It's never more than a millionth of the floor short.
9. A table whose correlations already meet the floor comes back from that repair untouched.
10. When I ask for decimals, every entry that isn't kept in a table that needed repair has at most that many.
11. When I don't, every answer is as it was before decimals could be asked for, unless rule 13 or 14 refuses the table.
12. When I ask for decimals, every correlation is within 0.1 of the unrounded answer's, or the call fails and says why.
13. Neither repair answers for a table with only one triangle filled in.
14. The repair of correlations never answers for a correlation that's outside -2 to 2 beyond rounding.

## Other rules
The owner has decided these eight:
- **There are three methods.** The accurate one is the affine-invariant geometry, and it's the default. Log-Euclidean is faster at means, and log-Cholesky at everything.
- **"Within rounding" goes by each matrix's own estimate,** which stops at 0.5 in the logarithm. A blend's own estimate counts too, so a very thin log-Cholesky blend of two sharply known matrices is accepted with its determinant 0.5% off.
- **A call answers even where rounding is magnified** (see Rounding in README.md). For example, the log-Euclidean midpoint of [[1, 1e-17], [1e-17, 1]] and [[1e-40, 0], [0, 1e40]] gets a first variance of 1e-20, where 3e-19 is right.
- **Positivity wins over a tiny floor.** A matrix that meets the floor, but is too close to singular to pass the positivity check, is changed by both repairs. `repair` raises its diagonal by a rounding error's worth: at 500 rows and a diagonal of ones, a smallest eigenvalue of 5e-11 becomes 2e-10, even if the floor is 1e-11. `repair_correlations` moves only the entries that aren't kept.
- **`is_at_least` forgives any shortfall within the margin,** since both matrices may have been rounded. So [[1e15 + 3, 1e15], [1e15, 1e15 + 3]] is "at least" 4.5 times the identity, though it's a third smaller in one direction.
- **With no decimals given, `repair_correlations` fails if it can't round the nearest table to floats that meet the floor,** and names the thinnest group. That occasionally happens if several trusted groups touch a floor of about 1e-10 or less to the last digit, or a group passes its own check only by luck of rounding.
- **A lopsided table needs repair, however slightly its sides differ.** So with decimals it's rounded, and the limit of 0.1 is measured from its average if that meets the floor.
- **A repair with decimals fails if it can't stay close.** It needn't find every close table, and 1 decimal will often be too few.

The rest:
- A fraction outside 0 to 1 is refused, so a path can't be extended past its ends. If two matrices are too far apart to have a path, even a blend at 0 or 1 is refused.
- Weights must be finite and not negative, and one must be above 0. A matrix with weight 0 has no effect, but must still be the right size. If only one has weight, it's the mean, untouched.
- A floor must be finite and above 0. For `repair_correlations` it must also be at most 1.
- Both repairs average mirrored entries that differ, however much they differ, and it's the average that's kept. They refuse entries that aren't finite, and a table with only one triangle.
- When `repair` raises eigenvalues, it also raises the diagonal by up to three times the positivity check's margin. So the result is truly above the floor, and repairing it again changes nothing. Below about 1e-308 floats have no room for that, and it may only touch the floor.
- With no decimals given, `repair_correlations` returns the table with the least sum of squared changes to the correlations, to within 1e-6 in each. That's 0.001 if a trusted group's own smallest eigenvalue is within 0.01 of the floor.
- It reports the first of these that's wrong: the floor, a number of decimals outside 0 to 12, the rows' shape and finiteness, one triangle, a variance that isn't above 0, a correlation outside -2 to 2, a row number that's out of range or repeated, a group that can't be kept, and decimals that are too far. Bad decimals and row numbers are refused even if the table needs no repair. An empty group has no effect, but has a place in the list.
- A group can't be kept if its own correlations break the floor or fail the positivity check. Both are judged with the rounding margin of the whole table.
- Apart from the decision above on groups that touch a tiny floor, it otherwise answers, for variances from 1e-100 to 1e100. Beyond those it may fail openly.
- What it changes is then shrunk by a share of about 1e-10, so that rounding can't take it back under the floor. The share can grow to 5e-5 if a group touches a tiny floor.
- With decimals, each entry that isn't kept is the unrounded answer's, taken to the nearest number that has that many in its own units. It's the float that typing that number gives, and never -0.
- Rules 7 to 9 outrank that. Kept entries and untouched tables keep all their digits. If the nearest numbers would break the floor, it searches for others that meet it and are within 0.1.
- The entry that's named as too far is the first, row by row, whose own nearest number is too far. If there's none, it's the first that's too far in the closest table that was found. A move that's within a rounding error of 0.1, on either side, may be answered or refused.
- Where floats leave no unrounded answer, as with groups that touch a tiny floor, decimals are held to within 0.1 of the nearest table all the same.
- A matrix has at least one row, and no largest size.
