# Notes

## Open questions
- **Which methods are "accurate" and "faster"?** The accurate one is the affine-invariant geometry, and it's the default. The usual faster one, log-Euclidean, only saves time on means, so log-Cholesky is offered too, which is faster at everything.
- **How much is "within rounding"?** Rounding a thin, tilted matrix's entries moves its determinant far more than a round one's, so no fixed tolerance fits. Each matrix carries an estimate of its own, which stops at 0.5 in the logarithm. A blend's own estimate counts too, so a very thin log-Cholesky blend of two sharply known matrices is accepted with its determinant 0.5% off. The alternative is to refuse an answer that's much less certain than its inputs.
- **Should a call fail if its answer hangs on digits that its inputs don't have?** The faster methods and powers beyond ±1 can magnify rounding without limit when scales differ hugely (see Rounding in README.md). The spec only asks for a valid answer, and failing would also refuse inputs whose answers are sharp, such as diagonal ones. So they answer. For example, the log-Euclidean midpoint of [[1, 1e-17], [1e-17, 1]] and [[1e-40, 0], [0, 1e40]] gets a first variance of 1e-20, where 3e-19 is right.
- **What does repair do with a matrix that meets a tiny floor, but is too close to singular to pass the positivity check?** The spec's two promises conflict there. Positivity wins, and the diagonal is raised by a rounding error's worth. That grows with the size: at 500 rows and a diagonal of ones, a smallest eigenvalue of 5e-11 becomes 2e-10, even if the floor is 1e-11.
- **How much may `is_at_least` forgive?** It counts any shortfall within the margin as a tie, since both matrices may have been rounded. So [[1e15 + 3, 1e15], [1e15, 1e15 + 3]] is "at least" 4.5 times the identity, though it's a third smaller in one direction. It could stop at a millionth, as repair does, but then a very thin matrix might not tie with a recomputed copy of itself.

## Rules that must always hold
1. Every matrix that I get back is exactly symmetric.
2. Every positive definite matrix that I get back passes the positivity check. Otherwise the call fails and says why.
3. A matrix that passes the positivity check really does stretch positively in every direction.
4. A blend never swells or collapses: its determinant stays between those of its inputs, within rounding.
5. Repair leaves my matrix untouched if it already meets the floor, and anything that it changes then meets the floor. What it returns is never more than a millionth of the floor short.
6. If I'm told that one matrix is larger than another, there's no direction in which it isn't.

## Other rules
- A fraction outside 0 to 1 is refused, so a path can't be extended past its ends. If two matrices are too far apart to have a path, even a blend at 0 or 1 is refused.
- Weights must be finite and not negative, and one must be above 0. A matrix with weight 0 has no effect, but must still be the right size. If only one has weight, it's the mean, untouched.
- A floor must be finite and above 0.
- Repair averages mirrored entries that differ, however much they differ. It refuses entries that aren't finite.
- When repair raises eigenvalues, it also raises the diagonal by up to three times the positivity check's margin. So the result is truly above the floor, and repairing it again changes nothing. Below about 1e-308 floats have no room for that, and it may only touch the floor.
- A matrix has at least one row, and no largest size.
