# Notes

## Open questions
None.

## Rules that must always hold
1. Every matrix that I get back is exactly symmetric, and every positive definite one passes the positivity check. Otherwise the call fails and says why.
2. A matrix that passes the positivity check really does stretch positively in every direction.
3. A blend never swells or collapses: its determinant stays between those of its inputs, within rounding.
4. If I'm told that one matrix is larger than another, there's no direction in which it isn't.
5. Either repair leaves my matrix untouched if it already meets the floor. Whatever it returns meets the floor, and is never more than a millionth of it short. When I repair correlations, the floor applies to them.
6. When I repair correlations, my variances and trusted entries come back exactly as I gave them, or the call fails and says why.
7. When I ask for decimals, every entry that isn't kept in a table that needed repair has at most that many, and every correlation is within 0.1 of the unrounded answer's. Otherwise the call fails and says why.
8. Neither repair answers for a table with only one triangle filled in, and the repair of correlations never answers for a correlation that's outside -2 to 2 beyond rounding.

## Other rules
The owner has decided these two:
- **"Within rounding" in rule 3 adds the input's `log_determinant_error` to the blend's own.** So a very thin log-Cholesky blend of two sharply known matrices is accepted with its determinant 0.5% off.
- **Positivity outranks rule 5 at a tiny floor.** A matrix that meets the floor, but is too close to singular to pass the positivity check, is changed by both repairs. `repair` raises its diagonal by a rounding error's worth: at 500 rows and a diagonal of ones, a smallest eigenvalue of 5e-11 becomes 2e-10, even if the floor is 1e-11. `repair_correlations` moves only the entries that aren't kept.

Matrices, blends and means:
- A matrix has at least one row, and no largest size. A 0 and a -0 that mirror each other count as equal, and become the same.
- A matrix's `log_determinant_error` is 4(n + 1) × 2.2e-16 × (t + s), but never over 0.5. Here t is the trace of the inverse once the diagonal is scaled to ones, and s adds up the sizes of the logarithms of the Cholesky pivots.
- Work whose eigenvalues span over 570 powers of ten is out of range.
- A fraction outside 0 to 1 is refused, so a path can't be extended past its ends.
- Weights must be finite and not negative, and one must be above 0. Only their ratios matter. A matrix with weight 0 has no effect, but must still be the right size. If only one has weight, it's the mean, untouched.

Repairs:
- A floor must be finite and above 0, and every entry must be finite. Mirrored entries are averaged however much they differ.
- The nearest table is the one with the least sum of squared changes: to the entries for `repair`, and to the correlations for `repair_correlations`. `repair` takes entries of any size, and keeps each row's digits in a covariance that's only singular.
- Beside a blank triangle, an entry is noise if its size is at most 1e-6 × √|a × b|, where a and b are its two diagonal entries. That limit and the limit of 2 hold in any units, and forgive 4e-15 of themselves. The first correlation that's outside -2 to 2 is named, row by row.
- When `repair` raises eigenvalues, it also raises the diagonal by up to three times the positivity check's margin. So the result is truly above the floor, and repairing it again changes nothing. Below about 1e-308 floats have no room for that, and it may only touch the floor.
- `repair_correlations` reports the first of these that's wrong: the floor, the number of decimals, the rows' shape and finiteness, one triangle, a variance that isn't above 0, a correlation outside -2 to 2, a row number that's out of range or repeated, a group that can't be kept, and decimals that are too far. Bad decimals and row numbers are refused even if the table needs no repair.
- An empty group has no effect, but has a place in the list.
- A group's floor and positivity are both judged with the rounding margin of the whole table. The first that fails is named. If all pass but no floats fit between them, a call without decimals names the thinnest.
- What `repair_correlations` changes is shrunk by a share of about 1e-10, so that rounding can't take it back under the floor. The share can grow to 5e-5 if a group touches a tiny floor.
- With decimals, each entry that isn't kept is the unrounded answer's, taken to the nearest number that has that many, and is never -0. If those numbers would break the floor, it searches for others, which needn't be the closest. Rules 5 and 6 outrank that.
- The unrounded answer of a lopsided table is its average, if that meets the floor. A move that's within a rounding error of 0.1 may be answered or refused.
- The entry that's named as too far is the first, row by row, whose own nearest number is too far. If there's none, it's the first that's too far in the closest table that was found.
- Where floats leave no unrounded answer, as with groups that touch a tiny floor, decimals are held to within 0.1 of the nearest table all the same.
