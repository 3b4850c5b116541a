# Notes

## Open questions
- **Which methods are "accurate" and "faster"?** The accurate one is the affine-invariant geometry, and it's the default. The usual faster one, log-Euclidean, only saves time on means, so log-Cholesky is offered too, which is faster at everything.
- **How much is "within rounding"?** Rounding a thin, tilted matrix's entries moves its determinant far more than a round one's, so no fixed tolerance fits. Each matrix carries an estimate of its own, which stops at 0.5 in the logarithm.
- **Should a call fail if its answer hangs on digits that its inputs don't have?** The faster methods and powers beyond ±1 can magnify rounding without limit when scales differ hugely (see Rounding in README.md). The spec only asks for a valid answer, and failing would also refuse inputs whose answers are sharp, such as diagonal ones. So they answer.
- **What does repair do with a matrix that meets a tiny floor, but is too close to singular to pass the positivity check?** The spec's two promises conflict there. Positivity wins, and the diagonal is raised by a rounding error's worth.

## Rules that must always hold
1. Every matrix that I get back is exactly symmetric.
2. Every positive definite matrix that I get back passes the positivity check. Otherwise the call fails and says why.
3. A matrix that passes the positivity check really does stretch positively in every direction.
4. A blend never swells or collapses: its determinant stays between those of its inputs, within rounding.
5. Repair leaves my matrix untouched if it already meets the floor, and anything that it changes then meets the floor.
6. If I'm told that one matrix is larger than another, there's no direction in which it isn't.

## Other rules
- A fraction outside 0 to 1 is refused, so a path can't be extended past its ends.
- Weights must be finite and not negative, and one must be above 0. A matrix with weight 0 has no effect, but must still be the right size. If only one has weight, it's the mean, untouched.
- A floor must be finite and above 0.
- Repair averages mirrored entries that differ, however much they differ. It refuses entries that aren't finite.
- When repair raises eigenvalues, it also raises the diagonal by up to three times the positivity check's margin. So the result is truly above the floor, and repairing it again changes nothing. Below about 1e-308 floats have no room for that, and it may only touch the floor.
- A matrix has at least one row, and no largest size.
