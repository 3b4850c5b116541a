# spd
This package works with symmetric positive definite matrices, such as covariances and stiffnesses. It finds distances, averages and in-between values, and it repairs matrices that are nearly valid.

Averaging two long, thin ellipses entry by entry makes a fat one that resembles neither. These averages don't swell, and every call either gives a valid answer or fails with a `spd.Problem`, which prints as a sentence.

## Blend two matrices
Add the package to your project with `stet add PATH/TO/THIS/FOLDER local/spd`, and then run this program.

```stet
import local/spd { Matrix }

fn main() {
  wide = Matrix([[100.0, 0.0], [0.0, 0.01]])
  tall = Matrix([[0.01, 0.0], [0.0, 100.0]])

  middle = spd.blend(wide, tall, 0.5)
  Console.print(middle.get(0, 0).to_fixed(3))  // 1.000, where the ordinary average has 50.005
  Console.print(spd.distance(wide, tall).to_fixed(3))  // 13.025

  center = spd.weighted_mean([wide, tall], [3.0, 1.0])
  Console.print(center.get(0, 0).to_fixed(3))  // 10.000
}
```

`Matrix(rows)` refuses rows that aren't finite, exactly symmetric and positive definite. If yours are only nearly so, repair them. There's a longer example in demo/main.stet.

## Repair a table
A repair returns the nearest matrix that has no eigenvalue below a floor that you choose. It averages mirrored entries that differ, and leaves a table untouched if it already meets the floor and passes the positivity check.

Use `repair_correlations` for correlations or covariances whose variances you know. It keeps the diagonal, and its floor, which is above 0 and at most 1, applies to the correlations. Use `repair` if the floor is in the matrix's own units, or if the diagonal may be wrong too.

```stet
import local/spd

fn main() {
  rows: List<List<F64>> = [
    [1.0, 0.9, 0.8, -0.3],
    [0.9, 1.0, 0.1, 0.6],
    [0.8, 0.1, 1.0, 0.7],
    [-0.3, 0.6, 0.7, 1.0],
  ]

  // Rows 0 and 2 came from one source, and rows 3 and 1 from another.
  repaired = spd.repair_correlations(rows, 0.1, trusted: [[0, 2], [3, 1]], decimals: 2)
  Console.print("{repaired.rows()[0]}")  // [1, 0.51, 0.8, 0.11]
}
```

You can leave out `trusted` and `decimals`. Each trusted group lists rows in any order, counting from 0, and the entries that join them are kept exactly. With 0 to 12 decimals, each entry that isn't kept becomes a number that you could type with that many, and the table still meets the floor. Kept entries keep all their digits, and so does a table that needs no repair.

## Calls
| Call | What it does |
|-|-|
| `Matrix(rows)`, `Matrix.of(symmetric)` | Check and make a matrix |
| `m.size()`, `m.get(i, j)`, `m.rows()` | Read the entries, counting from 0. A `Symmetric` has these too |
| `m.axes()`, `m.log_determinant` | Give the eigenvalues with their directions, and the determinant's logarithm |
| `m.sqrt()`, `m.root(3)`, `m.power(-0.5)`, `m.inverse()` | Take roots and powers |
| `m.log()`, `s.exp()` | Go to and from a `Symmetric`, which needn't be positive |
| `Symmetric(rows)`, `s.is_positive()`, `s.distance_to(t)` | Make one, run the positivity check, or measure entry by entry |
| `distance(a, b, method)` | Measures the shortest path |
| `blend(a, b, fraction, method)` | Finds a point on that path, from `a` at 0 to `b` at 1 |
| `path(a, b, method).at(fraction)` | Does the same, more quickly if you keep the path for many points |
| `mean(matrices, method)`, `weighted_mean(matrices, weights, method)` | Find the matrix with the least total squared distance to them |
| `a.is_larger_than(b)`, `a.is_at_least(b)` | Say whether `a` is larger in every direction. The second counts a tie within rounding |
| `repair(rows, floor)`, `repair_correlations(rows, floor, trusted, decimals)` | Repair a table |

Leave `method` out for the accurate one. Distances by different methods can't be compared.

| Method | When to choose it | Mean of ten, with 3 or 200 rows |
|-|-|-:|
| `:affine_invariant` | It's accurate, and units and coordinates make no difference | 50 µs, 1.1 s |
| `:log_euclidean` | Its means are faster, but it depends on the units | 6 µs, 0.14 s |
| `:log_cholesky` | It's the fastest at everything, but it depends on the coordinates, and can distort matrices of very different sizes | 0.7 µs, 1.3 ms |

## What's proved, and what's only tested
These are proved at every size, unless a call panics or never ends:
- Every `Matrix` and `Symmetric` is exactly symmetric, and every `Matrix` has passed the positivity check. Making one accepts just the valid rows, and keeps their values.
- A repair returns valid, symmetric rows untouched if they pass its own test of the floor. For `repair_correlations`, valid includes correlations from -2 to 2.
- `repair_correlations` keeps your variances and trusted entries, or their average where mirrored entries differ. With decimals, every other entry of a table that needed repair has been through the package's rounding.
- Neither repair answers for a table with only one triangle, and `repair_correlations` never answers for a correlation outside -2 to 2, as floats work those out. Nor does it accept a bad floor, number of decimals or row number.
- A blend that succeeds at 0 or 1 is exactly that end.

These are checked on every call, with a proof that no answer skips the check:
- The computed determinant of a blend or a mean is between its inputs', within rounding, which never excuses more than a factor of e (about 2.7).
- What a repair returns passes its own test of the floor.
- If a call answers both with decimals and without, no correlation differs between the two by more than 0.1, as floats work it out.

These are only tested:
- The positivity check, the comparisons, the tests of the floor and the determinants are right. They're held to exact arithmetic, mostly at up to 20 rows.
- Answers are accurate, against 60-digit references and slow models, and a repair's is the nearest. The tests say little where rounding leaves no right digits.
- Rounded entries are the floats that you'd type, and are the nearest ones when those fit.
- Reasonable inputs get answers, extreme ones don't panic, and failures come in order and name the right place.

## Limits and warnings
### When a repair fails
| Failure | When | What to do |
|-|-|-|
| `:one_triangle`, from both repairs | One side of the diagonal is all 0, and the other has a correlation beyond ±1e-6 | Fill in the other triangle |
| `:bad_correlation` | A correlation is outside -2 to 2 once mirrored entries are averaged, even if it's trusted | Replace the entry, which may mark a missing value |
| `:unkeepable_group` | A group's own correlations break the floor or are too thin. Rarely, several groups touch a floor of about 1e-10 or less, and no floats fit between them | Lower the floor, or trust less |
| `:too_far` | No decimals were found that keep every correlation within 0.1 of the unrounded answer's, though some may exist | Ask for more decimals, or leave them out |

`repair_correlations` also refuses a variance that isn't above 0, and a row number that's out of range or repeated. Otherwise it answers for variances from 1e-100 to 1e100.

Without decimals, each correlation is within 1e-6 of the nearest table's, or within 0.001 if a group is within 0.01 of the floor. A table of 200 rows usually takes under 2 s, and decimals add 1 to 3 s. The slowest that were measured took 9 s at 200 rows, and 50 s at 500.

### Leave room for decimals
Few decimals fit beside a trusted group that has no room above the floor. So if you'll trust a table later, repair it to a higher floor than you'll use then. One decimal is often too few, and large groups and small variances need more than the table below suggests. Decimals are in each entry's own units, so between two variances of 1e-4, a step of 0.001 is a correlation of 10. A table whose mirrored entries differ is rounded, however slightly they differ.

This is how far decimals moved each answer's furthest entry, as the median and the worst case. Each figure is from 1,000 tables, or 10 at 200 rows, with variances of 1 and groups of three.

| Trusted groups | Decimals | 4 rows | 10 rows | 30 rows | 200 rows |
|-|-:|-:|-:|-:|-:|
| None | 2 | 0.006, 0.013 | 0.009, 0.017 | 0.015, 0.034 | 0.041, 0.062 |
| None | 3 | 0.0006, 0.0012 | 0.0009, 0.0017 | 0.0015, 0.0031 | 0.0037, 0.0062 |
| Throughout, each 0.05 above the floor | 2 | 0.005, 0.013 | 0.012, 0.029 | 0.023, 0.047 | All failed |
| Throughout, each 0.05 above the floor | 3 | 0.0005, 0.0012 | 0.0012, 0.0038 | 0.0021, 0.0034 | 0.0054, 0.0066 |
| Throughout, each repaired before with the same floor and decimals | 2 | 0.006, 0.048 | 0.043, 0.099; 22.2% failed | All failed | All failed |
| Throughout, each repaired before with the same floor and decimals | 3 | 0.0005, 0.0061 | 0.0209, 0.0963; 1.2% failed | 0.0785, 0.0998; 74.2% failed | All failed |
| One that touches the floor, as after a repair with no decimals | 2 | 0.099, 0.099; 99.8% failed | All failed | All failed | All failed |
| One that touches the floor, as after a repair with no decimals | 3 | 0.0604, 0.1000; 56.2% failed | 0.0920, 0.0997; 99% failed | All failed | All failed |

### Rounding
- **The positivity check keeps a margin.** With the diagonal scaled to ones, the smallest eigenvalue of an n by n matrix has to exceed about (n + 1)² × 2.2e-16. `is_at_least` forgives the same share of each diagonal entry, which for the thinnest matrices is a shortfall of up to half. A repair's floor forgives it too, but never more than a millionth of the floor.
- **The largest rows rule `repair`.** If an indefinite matrix has rows in very different units, the small ones can change a great deal, so use `repair_correlations`.
- **Some calls magnify rounding.** The faster methods, and powers beyond ±1, still answer when they move variances, or their ratios, by a huge factor. A factor of 1e20 can cost ten digits, and past 1e32 none may be right. Use the accurate method when scales differ greatly.
- **`:out_of_range` means that floats can't hold the work,** because it's too large, small or thin. If that's so of a path, even a blend at 0 or 1 fails. The faster methods usually meet this sooner, and log-Cholesky can with 20 correlated rows, if one matrix is 10,000 times the other.

## Working on the package
`stet test` runs the tests. Those in tests/ use the package as a caller would, and are filed by subject, while a .tests file beside a module tests its insides. The folder test/ holds scripts, which time the package on large inputs, and only run with `stet test --scripts`. `stet prove` proves the claims.

bench/main.stet times each call, and bench/decimals/main.stet prints the table of decimals above. NOTES.md has the rules that must always hold, and the finer ones.
