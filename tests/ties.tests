// Equal eigenvalues are the hardest for an iteration to settle, and real matrices often have them.
// These matrices are nowhere near thin, so every call has to succeed.

import random { Rng }
import spd { Matrix, Method, blend, mean, repair }
import ../support/rows { Rows, rows_by }
import ./samples { diagonal, product, scaled_gap, spread, transformed }

type LargerSize = Int where 5 <= it <= 30

// Puts each row in one of three groups. The rows of a group share their unit and their
// correlations, which gives it one large eigenvalue and many equal ones.
fn grouped(edit rng: Rng, size: Int, digits: F64) -> Rows {
  groups = List.filled_by(size, _ => rng.below(3))
  units = spread(edit rng, 3, digits)
  within = 0.9 * rng.float()
  between = within * [0.0, 1e-9, 0.5][rng.below(3)]
  correlations = rows_by(size, (i, j) => {
    if i == j { 1.0 } else if groups[i] == groups[j] { within } else { between }
  })

  transformed(correlations, diagonal(groups.map(group => units[group])))
}

test "a matrix with equal eigenvalues has a logarithm, a root and a repair, in any units" (
  seed: u32,
  size: LargerSize,
) {
  var rng = random.new(seed)
  rows = grouped(edit rng, size, each(0.0, 20.0, 200.0))
  matrix = Matrix(rows)
  expect scaled_gap(matrix.log().exp().rows(), rows) < 1e-10

  root = matrix.sqrt().rows()
  expect scaled_gap(product(root, root), rows) < 1e-12

  floor = 2.0 * matrix.axes()[0].value
  expect (repair(rows, floor).axes()[0].value / floor).is_near(1.0, 1e-10)
}

test "a matrix with equal eigenvalues is its own blend and mean, in any units" (
  seed: u32,
  size: LargerSize,
  method: Method,
) {
  var rng = random.new(seed)
  rows = grouped(edit rng, size, each(0.0, 20.0, 200.0))
  matrix = Matrix(rows)
  expect scaled_gap(blend(matrix, matrix, rng.float(), method).rows(), rows) < 1e-10
  expect scaled_gap(mean([matrix, matrix, matrix], method).rows(), rows) < 1e-10
}
