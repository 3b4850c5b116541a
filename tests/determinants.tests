// The determinant rule forgives each matrix's `log_determinant_error`, so that has to be large
// enough to be true, and no larger than NOTES.md says.

import random
import spd { Matrix, Method, blend, mean }
import ../support/rows { Rows, rows_by }
import ./exact
import ./samples { MediumSize, SmallSize, in_mixed_units, margin, positive, tilted }

// The most that NOTES.md allows a matrix of this size to state, with 1% for the bound's rounding.
fn allowed_error(size: Int, thinness: F64, logs: F64) -> F64 {
  1.01 * 4.0 * F64(size + 1) * F64.epsilon() * (thinness + logs)
}

fn expect_true_and_small_error(rows: Rows) {
  matrix = Matrix(rows)
  expected = exact.log_determinant(rows)
  expect matrix.log_determinant.is_near(expected, matrix.log_determinant_error)

  diagonal_logs = List.filled_by(rows.size, i => rows[i][i].ln())
  logs = diagonal_logs.sum(log => log.abs()) + (diagonal_logs.sum() - expected)
  expect matrix.log_determinant_error <= allowed_error(rows.size, exact.thinness(rows), logs)
}

test "a small matrix's stated error is true, and no larger than promised" (
  seed: u32,
  size: SmallSize,
) {
  var rng = random.new(seed)
  thin = positive(edit rng, size, each(0.0, 3.0, 12.0))
  expect_true_and_small_error(in_mixed_units(edit rng, thin, each(0.0, 100.0)))
}

test "a larger matrix's stated error is true, and no larger than promised" (
  seed: u32,
  size: MediumSize,
) {
  var rng = random.new(seed)
  expect_true_and_small_error(positive(edit rng, size, each(1.0, 11.0)))
}

// With every correlation at 1 - gap, the eigenvalues are known: one is large, and the rest are gap.
test "the stated error is true, and no larger than promised, at every size" {
  size = each(List.filled_by(40, i => i + 1) + [64, 100, 257])
  gap = F64(1).ldexp(each(0, -1, -10, -30))
  matrix = Matrix(rows_by(size, (i, j) => if i == j { 1.0 } else { 1.0 - gap }))
  others = F64(size - 1)
  large = 1.0 + others * (1.0 - gap)
  expected = large.ln() + others * gap.ln()
  expect matrix.log_determinant.is_near(expected, matrix.log_determinant_error)
  expect matrix.log_determinant_error <= allowed_error(size, 1.0 / large + others / gap, -expected)
}

// Returns a matrix that only just passes the positivity check, in any number of directions.
fn barely_positive(edit rng: random.Rng, size: Int) -> Rows {
  rank = rng.between(1, max(size - 1, 1))
  flat = tilted(edit rng, List.filled_by(size, k => F64(Int(k < rank))))
  lift = 2.0 * margin(size)
  rows_by(size, (i, j) => if i == j { flat[i][i] + lift } else { flat[i][j] })
}

test "the thinnest matrices are well within the largest error that can be stated" (
  seed: u32,
  small: SmallSize,
  medium: MediumSize,
) {
  var rng = random.new(seed)
  rows = barely_positive(edit rng, each(small, medium))
  matrix = Matrix(rows)
  tolerance = 0.5 * matrix.log_determinant_error
  expect matrix.log_determinant.is_near(exact.log_determinant(rows), tolerance)
}

test "the thinnest matrices blend without being refused for their rounding" (
  seed: u32,
  size: SmallSize,
  method: Method,
) {
  var rng = random.new(seed)
  matrix = Matrix(barely_positive(edit rng, size))
  expect blend(matrix, matrix, rng.float(), method) succeeds
  expect mean([matrix, matrix, matrix], method) succeeds
}

test "larger blends and means keep their exact determinants" (
  seed: u32,
  size: MediumSize,
  method: Method,
) {
  var rng = random.new(seed)
  inputs = List.filled_by(3, _ => positive(edit rng, size, 2.0))
  logs = inputs.map(rows => exact.log_determinant(rows))
  point = blend(Matrix(inputs[0]), Matrix(inputs[1]), 0.25, method)
  expect exact.log_determinant(point.rows()).is_near(0.75 * logs[0] + 0.25 * logs[1], 1e-11)
  center = mean(inputs.map(rows => Matrix(rows)), method)
  expect exact.log_determinant(center.rows()).is_near(logs.sum() / 3.0, 1e-11)
}
