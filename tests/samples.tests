// Random matrices, and plain arithmetic on rows to judge answers by. Nothing here calls the
// package.

import random { Rng }
import ../support/rows { Rows, rows_by }

pub type SmallSize = Int where 1 <= it <= 6
pub type MediumSize = Int where 7 <= it <= 20

// The margin that README.md promises, which is written out here and not taken from the package.
pub fn margin(size: Int) -> F64 { F64((size + 1) * (size + 1)) * F64.epsilon() }

pub fn diagonal(values: [F64]) -> Rows {
  rows_by(values.size, (i, j) => if i == j { values[i] } else { 0.0 })
}

pub fn product(a: Rows, b: Rows) -> Rows {
  rows_by(a.size, (i, j) => List.filled_by(a.size, k => a[i][k] * b[k][j]).sum())
}

// Returns `by` times `rows` times the transpose of `by`, made exactly symmetric.
pub fn transformed(rows: Rows, by: Rows) -> Rows {
  full = product(product(by, rows), rows_by(by.size, (i, j) => by[j][i]))
  rows_by(rows.size, (i, j) => full[max(i, j)][min(i, j)])
}

// Returns a matrix with these eigenvalues, up to rounding, and random axes.
pub fn tilted(edit rng: Rng, values: [F64]) -> Rows {
  var rows = diagonal(values)
  for _ in 0..2 {
    normal = List.filled_by(values.size, _ => rng.normal())
    length = normal.sum(x => x * x)
    mirror = rows_by(values.size, (i, j) => F64(Int(i == j)) - 2.0 * normal[i] * normal[j] / length)
    rows = transformed(rows, mirror)
  }

  rows
}

// Returns numbers that are spread over `digits` powers of ten, around 1.
pub fn spread(edit rng: Rng, count: Int, digits: F64) -> List<F64> {
  List.filled_by(count, _ => F64(10).pow(digits * (rng.float() - 0.5)))
}

// Returns a positive definite matrix whose eigenvalues span up to `digits` powers of ten.
pub fn positive(edit rng: Rng, size: Int, digits: F64) -> Rows {
  values = spread(edit rng, size, digits)
  tilted(edit rng, values)
}

// Returns the matrix with each row measured in a random unit of its own.
pub fn in_mixed_units(edit rng: Rng, rows: Rows, digits: F64) -> Rows {
  transformed(rows, diagonal(spread(edit rng, rows.size, digits)))
}

pub const extreme_variances = [5e-324, 1e-310, 1e-300, 1e-20, 1.0, 3.0, 1e20, 1e300, 1.7e308]
pub const extreme_correlations = [0.0, 1e-300, 1e-17, 0.3, -0.5, 0.999999, -0.99999999999999]

// Each row is correlated with the next, which keeps most of these matrices positive definite.
pub fn chained(variances: [F64], correlations: [F64]) -> Rows {
  rows_by(variances.size, (i, j) => {
    (low, high) = (min(i, j), max(i, j))
    var entry = variances[low].sqrt() * variances[high].sqrt()
    for factor in correlations[low..high] { entry *= factor }
    entry
  })
}

// Returns how far a matrix is from a positive definite one, with each entry's error measured
// against the diagonal entries in its row and column. So a huge row can't hide the errors in a tiny
// one.
pub fn scaled_gap(actual: Rows, expected: Rows) -> F64 {
  gaps = rows_by(expected.size, (i, j) => {
    (actual[i][j] - expected[i][j]) / expected[i][i].sqrt() / expected[j][j].sqrt()
  })

  gaps.sum(row => row.sum(gap => gap * gap)).sqrt()
}

// Returns the root of the sum of the squared differences between the entries.
pub fn gap(a: Rows, b: Rows) -> F64 {
  rows_by(a.size, (i, j) => a[i][j] - b[i][j]).sum(row => row.sum(x => x * x)).sqrt()
}
