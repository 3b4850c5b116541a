# spd
Distances, averages and in-between values for symmetric positive definite matrices, such as covariances and stiffnesses. Averaging two long, thin ellipses entry by entry makes a fat one. These averages keep the volume, and every answer is a valid matrix or an open failure.

Add the package to your project with `stet add PATH/TO/THIS/FOLDER local/spd`.

```stet
import local/spd { Matrix }

fn main() {
  wide = Matrix([[100.0, 0.0], [0.0, 0.01]])
  tall = Matrix([[0.01, 0.0], [0.0, 100.0]])

  middle = spd.blend(wide, tall, 0.5)
  Console.print(middle.get(0, 0).to_fixed(3))  // 1.000, where the ordinary average has 50.005
  Console.print(spd.distance(wide, tall).to_fixed(3))  // 13.025

  center = spd.weighted_mean([wide, tall], [3.0, 1.0], :log_euclidean)
  Console.print(center.get(0, 0).to_fixed(3))  // 10.000

  // These rows are lopsided and have a negative eigenvalue, so Matrix(…) would refuse them.
  mended = spd.repair([[1.0, 2.0], [2.001, 1.0]], 0.1)
  Console.print("{mended.is_larger_than(Matrix([[0.05, 0.0], [0.0, 0.05]]))}")  // true
}
```

demo/main.stet is a longer example. Build it with `stet build demo/main.stet -o tmp/demo`.

## Calls
A call that can't give a valid answer fails with a `spd.Problem`, which prints as a sentence.

| Call | What it does |
|-|-|
| `Matrix(rows)`, `Matrix.of(symmetric)` | Checks that the entries are finite, exactly symmetric and positive definite |
| `repair(rows, floor)` | Returns the nearest symmetric matrix with no eigenvalue below the floor. It may change the diagonal |
| `repair_correlations(rows, floor, trusted, decimals)` | Returns the matrix with the nearest correlations that meet the floor. It keeps the diagonal, and any `trusted` groups of rows, and can round the rest to a number of `decimals` |
| `m.size()`, `m.get(i, j)`, `m.rows()` | Read the entries, counting from 0 |
| `m.axes()`, `m.log_determinant` | The eigenvalues with their directions, and the determinant's logarithm |
| `m.sqrt()`, `m.root(3)`, `m.power(-0.5)`, `m.inverse()` | Roots and powers |
| `m.log()`, `s.exp()` | Go to and from a `Symmetric`, which needn't be positive |
| `Symmetric(rows)`, `s.is_positive()`, `s.distance_to(t)` | Make one, run the positivity check, or measure entry by entry. It has `size`, `get` and `rows` too |
| `distance(a, b, method)` | The length of the shortest path |
| `blend(a, b, fraction, method)` | A point on that path, from `a` at 0 to `b` at 1 |
| `path(a, b, method).at(fraction)` | The same, but quicker if you keep the path for many points |
| `mean(matrices, method)`, `weighted_mean(matrices, weights, method)` | The matrix with the least total squared distance to them. Only the weights' ratios matter |
| `a.is_larger_than(b)` | Whether `a` is certainly larger in every direction |
| `a.is_at_least(b)` | The same, but a tie within rounding counts |

## Which repair
Choose `repair_correlations` for a table of correlations or covariances whose variances you know, such as one that was estimated pair by pair or joined from several sources. Choose `repair` if the floor is in the matrix's own units, as with a least stiffness, or if the diagonal may be wrong too.

```stet
import local/spd

fn main() {
  rows: List<List<F64>> = [
    [1.0, 0.9, 0.8, -0.3],
    [0.9, 1.0, 0.1, 0.6],
    [0.8, 0.1, 1.0, 0.7],
    [-0.3, 0.6, 0.7, 1.0],
  ]

  // Rows 0 and 2 came from one source, and rows 3 and 1 from another.
  mended = spd.repair_correlations(rows, 0.05, [[0, 2], [3, 1]])
  Console.print("{mended.get(0, 0)} {mended.get(0, 2)} {mended.get(1, 3)}")  // 1 0.8 0.6
  Console.print(mended.get(0, 1).to_fixed(4))  // 0.5373
}
```

- **What's kept.** The diagonal comes back exactly, and so does each entry whose row and column are in the same group. A group lists row numbers from 0, in any order, and `trusted` can be left out. Mirrored entries that differ are averaged first.
- **The floor** is the least eigenvalue of the correlations, so the rows' units make no difference. It's above 0 and at most 1. A table that already meets it comes back untouched, unless it's too thin to pass the positivity check.
- **Accuracy.** With no decimals given, each correlation is within 1e-6 of the table that has the least sum of squared changes to them. That's 0.001 if a group's own smallest eigenvalue is within 0.01 of the floor, as when you trust a table that was repaired before.
- **Time.** 200 rows take about 0.3 s on one core, or 0.4 to 1.7 s with groups (test/correlations.stet, built with `stet build`). The slowest of 1,000 awkward tables of that size took 8 s, with a floor about a millionth under 1. 30 rows take a few milliseconds, and 500 took up to 22 s.
- **Failures.** Besides the three limits below, it names a row whose variance isn't above 0, a row number that's out of range or repeated, and a group whose own correlations break the floor or are too thin to pass the positivity check at the full size. Otherwise it answers for variances from 1e-100 to 1e100, with one exception. If no decimals are given and several groups are within a rounding error of a floor of about 1e-10 or less, it may find no floats that fit between them, and then names the thinnest. Halving the floor makes room.

## Three limits
A repair fails where its answer would quietly wreck your correlations.

| Failure | When | What to do |
|-|-|-|
| `:one_triangle`, from both repairs | One side of the diagonal is all 0, and an entry on the other is more than noise. Noise is a size of up to 1e-6 × √\|a × b\|, where a and b are the entry's two diagonal entries | Fill in the other triangle. Other lopsided tables are averaged |
| `:bad_correlation`, from `repair_correlations` | A correlation is outside -2 to 2 once mirrored entries are averaged, even if it's trusted. It names the first, row by row. `repair` takes entries of any size | Replace the entry, which may be a mark for a missing value, such as 999 |
| `:too_far`, with decimals | No table was found whose correlations are all within 0.1 of the unrounded answer's. It names an entry that's too far | Ask for more decimals, or leave them out |

Exactly 2 or -2 is repaired in any units. What's over a limit by only a rounding error may go either way.

## Decimals
Give `repair_correlations` a number of decimals from 0 to 12, and the table that you publish is the one that your program goes on with.

```stet
import local/spd

fn main() {
  rows: List<List<F64>> = [[1.0, 1.0, 0.0], [1.0, 1.0, 1.0], [0.0, 1.0, 1.0]]
  mended = spd.repair_correlations(rows, 1e-9, decimals: 2)
  Console.print("{mended}")  // [[1, 0.76, 0.16], [0.76, 1, 0.76], [0.16, 0.76, 1]]

  // The unrounded answer is 0.896, but 0.9 would break the floor.
  pair = spd.repair_correlations([[1.0, 1.2], [1.2, 1.0]], 0.104, decimals: 2)
  Console.print("{pair.get(0, 1)}")  // 0.89
}
```

- **What's rounded.** Each entry that isn't kept is the float that typing a number with that many decimals gives, in the entry's own units, and is never -0. The diagonal and trusted entries keep all their digits, and so does a table that needs no repair. One whose mirrored entries differ always needs repair, however slightly they differ.
- **The floor still holds.** You get the nearest decimals to the unrounded answer if they meet it. They often don't, and then it searches for others that are close, which needn't be the closest.
- **It stays close, or fails.** Every correlation is within 0.1 of the unrounded answer's, which for a lopsided table is its average if that meets the floor. The search can miss a close table, so a failure doesn't mean that there's none. 1 decimal is often too few.
- **Time.** The search adds about 1 to 3 s at 200 rows, where the slowest call that was measured took 9 s in all. 30 rows take under 0.05 s, and 500 took up to 50 s.

This is how far each answer's furthest entry was from the unrounded answer, as the median and the worst case, and how many of the calls failed as too far, if any did. The tables had variances of 1, and there were 1,000 for each figure, or 10 at 200 rows (bench/decimals/main.stet). A group had three rows.

| Trusted groups | Decimals | 4 rows | 10 rows | 30 rows | 200 rows |
|-|-:|-:|-:|-:|-:|
| None | 2 | 0.006, 0.013 | 0.009, 0.017 | 0.015, 0.034 | 0.041, 0.062 |
| None | 3 | 0.0006, 0.0012 | 0.0009, 0.0017 | 0.0015, 0.0031 | 0.0037, 0.0062 |
| Throughout, each 0.05 above the floor | 2 | 0.005, 0.013 | 0.012, 0.029 | 0.023, 0.047 | All failed |
| Throughout, each 0.05 above the floor | 3 | 0.0005, 0.0012 | 0.0012, 0.0038 | 0.0021, 0.0034 | 0.0054, 0.0066 |
| Throughout, each repaired before with the same floor and decimals | 2 | 0.006, 0.048 | 0.043, 0.099; 22.2% failed | All failed | All failed |
| Throughout, each repaired before with the same floor and decimals | 3 | 0.0005, 0.0061 | 0.0209, 0.0963; 1.2% failed | 0.0785, 0.0998; 74.2% failed | All failed |
| One that touches the floor, as after a repair with no decimals | 2 | 0.099, 0.099; 99.8% failed | All failed | All failed | All failed |
| One that touches the floor, as after a repair with no decimals | 3 | 0.0604, 0.1000; 56.2% failed | 0.0920, 0.0997; 99% failed | All failed | All failed |

**So leave your trusted groups some room above the floor.** Few decimals fit beside a group that has none, and the call then usually fails. If you'll trust a table later, repair it to a higher floor than you'll use then. Large groups can need more decimals than these did, even with room, and so do small variances: between two of 1e-4, a step of 0.001 is a correlation of 10.

## Methods
Leave `method` out for the accurate one. Distances by different methods can't be compared.

| Method | When to choose it | Distance | Blend | Mean of 10 |
|-|-|-:|-:|-:|
| `:affine_invariant` | Accurate. The choice of units and coordinates makes no difference | 0.6 µs, 13 ms | 1 µs, 14 ms | 50 µs, 1.1 s |
| `:log_euclidean` | Faster means. It's exact for matrices with the same axes, but depends on the units | 1 µs, 24 ms | 1.7 µs, 48 ms | 6 µs, 0.14 s |
| `:log_cholesky` | Fastest, for matrices that are much alike. It depends on the coordinates, and can distort the shape when sizes differ a lot | 0.06 µs, 0.03 ms | 0.3 µs, 1.2 ms | 0.7 µs, 1.3 ms |

The times are for 3 by 3 and 200 by 200 matrices on one core, from bench/main.stet. For log-Euclidean distances among many matrices, take each `log()` once and use `distance_to`.

## Rounding
- **The positivity check keeps a margin.** With the diagonal scaled to ones, the smallest eigenvalue of an n by n matrix has to exceed about (n + 1)² × 2.2e-16. `is_at_least` forgives the same share of each diagonal entry, which for the very thinnest matrices is a shortfall of up to half. Both repairs' floors forgive it too, but never more than a millionth of the floor.
- **`repair`'s "nearest" adds up the changes to all the entries, so the largest rows rule it.** A covariance that's only singular keeps each row's digits. If it's truly indefinite and its rows are in very different units, the small rows can change a great deal, so use `repair_correlations`.
- **Each matrix has a `log_determinant_error`.** It's about 1e-14 for a small, round matrix, and grows as a tilted one gets thinner, to 3e-9 at a correlation of 0.999999. It's 4(n + 1) × 2.2e-16 × (t + s), but never over 0.5. Here t is the trace of the inverse once the diagonal is scaled to ones, and s adds up the sizes of the logarithms of the Cholesky pivots. Below, "within rounding" means the blend's error plus the input's.
- **Correlations are only known to about 1e-16, and some calls magnify that.** A log-Euclidean blend or mean, or a power beyond ±1, can pull two variances further apart than they were in an input. If their ratio grows by 1e20, the error grows by up to 1e10, and past 1e32 the answer can be valid but have no right digits. Log-Cholesky does the same when a variance shrinks by that much. The accurate method doesn't, so use it for inputs whose scales differ greatly.
- **`:out_of_range` means that floats can't hold the work.** An answer overflowed, underflowed or was too thin to pass the check, or eigenvalues spanned over 570 powers of ten. The faster methods meet this sooner than the accurate one, when the inputs' scales differ greatly. Log-Cholesky can meet it with 20 correlated rows, if one matrix is just 10,000 times the size of the other.

## What's proved, and what isn't
Proved at every size, unless a call panics or never ends:
- The rows of every `Matrix` and `Symmetric` are exactly symmetric.
- `Symmetric(rows)` accepts just the rows that are square, finite, symmetric and not empty, and `Matrix(rows)` just those of them that pass the positivity check. Both hold the entries that you gave, except that a 0 and a -0 that mirror each other become the same.
- Every `Matrix` has passed the positivity check, and `Matrix.of` accepts all that pass.
- The positivity check's margin for n rows is at least n(n + 1) × 2.2e-16, twice the textbook bound on a factorization's rounding. That the check applies it rightly is only tested.
- If your arguments are valid, and your rows are symmetric and pass a repair's own test of the floor, that repair succeeds and returns your entries untouched. For `repair_correlations`, valid includes correlations from -2 to 2.
- Neither repair answers for a table with only one triangle filled in, and `repair_correlations` never answers for a correlation outside -2 to 2. Both limits are worked out in floats, and forgive 4e-15 of themselves.
- `repair_correlations` returns your variances and your trusted entries exactly, or their average where mirrored entries differ. It never accepts a floor or a number of decimals outside its range, or a row number that's out of range or repeated.
- If you ask for decimals and the table needs repair, every entry that isn't kept has been through the package's rounding to that many. The proof doesn't say that it's the nearest such number.
- A matrix's `log_determinant` and its error were computed from its own entries, and the error is at most 0.5. So "within rounding" never excuses more than a factor of e (about 2.7) in a computed determinant.
- If a blend or a path's point at 0 or 1 succeeds, it's exactly that end. It fails if the path as a whole is out of range.

Checked on every call, with a proof that no answer skips the check:
- The computed log determinant of a blend or a mean is between its inputs', within rounding.
- What either repair returns passes its own test of the floor, with decimals or without.
- If a call answers both with decimals and without, no correlation differs between the two by more than 0.1, as floats work it out.

Only tested:
- That each repair's own test of the floor is right: it passes the valid matrices that meet the floor, and none that are more than a millionth of it short.
- That what passes the positivity check is truly positive definite, that comparisons and `repair`'s floor are right, and that log determinants are within their stated errors. Random matrices up to 20 by 20 (6 by 6 for comparisons) are held to exact whole-number arithmetic. Matrices whose exact answers are known cover every size up to 40, and a few up to 257 (100 for repair).
- That `repair_correlations` answers when it should, names the right row or group when it doesn't, and truly meets its floor. Random tables up to 20 by 20 are held to exact arithmetic.
- That its answer is the nearest, against tables whose answers were chosen first, a slow model of adding one row, and one reference of 200 rows. The search stops when a bound on its error is under half the promise. With a group near the floor, it also stops once the answer has long stayed put, which is no guarantee.
- That with decimals it gives the floats that you'd type and never -0, takes the nearest decimals if they meet the floor and are close, and only adds the failure of being too far. That the search finds a close table is tested on some kinds, and isn't promised.
- That no other table is refused for one triangle or for a correlation's size, against exact arithmetic with diagonals from anywhere among the floats, and that the failures come in order and name the right entry.
- That the margin and the stated errors are no larger than this page says, at the sizes that the positivity check is tested at.
- That the answers are accurate, against 60-digit references and the equations that define them, with eigenvalues that span 12 powers of ten and rows in very different units.
- That answers are right for entries from anywhere among the floats, up to 4 by 4, against a model with 4,608-bit numbers. These tests allow for thinness and for the magnification above, so they say little where either leaves no right digits.
- That the iterations converge, even with many equal eigenvalues in mixed units, that reasonable inputs aren't refused, and that extreme ones don't panic.
