import random
import spd { Matrix, Symmetric }
import ./exact
import ./samples { MediumSize, SmallSize, diagonal, in_mixed_units, positive, spread, tilted }

test "a matrix gives back the entries that it was made from" {
  matrix = Matrix([[2.0, -1.0], [-1.0, 3.0]])
  expect matrix.size() == 2 and matrix.get(0, 1) == -1.0
  expect matrix.rows() == [[2.0, -1.0], [-1.0, 3.0]]
  expect "{matrix}" == "[[2, -1], [-1, 3]]"
}

test "a matrix that's flat or negative in some direction is refused" {
  expect Matrix([[0.0]]) fails :not_positive
  expect Matrix([[-1.0]]) fails :not_positive
  expect Matrix([[1.0, 1.0], [1.0, 1.0]]) fails :not_positive
  expect Matrix([[1.0, 2.0], [2.0, 1.0]]) fails :not_positive
  expect Matrix([[1e-300, 1e300], [1e300, 1e-300]]) fails :not_positive
  expect Matrix([[1.0, 0.9, 0.9], [0.9, 1.0, -0.9], [0.9, -0.9, 1.0]]) fails :not_positive
}

test "a singular matrix that a plain factorization would pass is refused" {
  below = 2.0 / F64(2).sqrt()
  expect 2.0 - below * below > 0.0
  expect Matrix([[2.0, 2.0], [2.0, 2.0]]) fails :not_positive
}

test "the largest and smallest floats are accepted" {
  expect Matrix(diagonal([F64.max_value(), 5e-324, 1.0])) succeeds
  expect Matrix([[1.7e308, 1.6e308], [1.6e308, 1.7e308]]) succeeds
  expect Matrix([[1e-323, 5e-324], [5e-324, 1e-323]]) succeeds
}

test "a thin matrix is accepted, whatever its units" (seed: u32, size: SmallSize) {
  var rng = random.new(seed)
  thin = positive(edit rng, size, 13.0)
  expect Matrix(in_mixed_units(edit rng, thin, each(0.0, 280.0))) succeeds
}

test "near the boundary, the check only passes what's exactly positive" (
  seed: u32,
  size: SmallSize,
) {
  var rng = random.new(seed), values = spread(edit rng, size, 2.0)
  values[0] = rng.normal() * each(0.0, 1e-16, 1e-15, 1e-13)
  borderline = tilted(edit rng, values)
  rows = in_mixed_units(edit rng, borderline, each(0.0, 100.0))
  if Symmetric(rows).is_positive() { expect exact.is_positive(rows) }
}

test "near the boundary, the check only passes larger matrices that are exactly positive" (
  seed: u32,
  size: MediumSize,
) {
  var rng = random.new(seed), values = spread(edit rng, size, 2.0)
  values[0] = rng.normal() * each(0.0, 1e-16, 1e-12)
  rows = in_mixed_units(edit rng, tilted(edit rng, values), 2.0)
  if Symmetric(rows).is_positive() { expect exact.is_positive(rows) }
}

test "a determinant too large for a float still has a logarithm" {
  expect Matrix(diagonal([1e300, 1e300])).log_determinant.is_near(600.0 * F64(10).ln(), 1e-12)
}

test "a log determinant is within its stated error of the exact one" (seed: u32, size: SmallSize) {
  var rng = random.new(seed)
  thin = positive(edit rng, size, each(1.0, 13.0))
  matrix = Matrix(in_mixed_units(edit rng, thin, each(0.0, 100.0)))
  expected = exact.log_determinant(matrix.rows())
  expect matrix.log_determinant.is_near(expected, matrix.log_determinant_error)
}

test "the stated error is small unless the matrix is both thin and tilted" {
  expect Matrix([[2.0, 1.0], [1.0, 3.0]]).log_determinant_error < 2e-14
  expect Matrix(diagonal([1e12, 1e-12])).log_determinant_error < 2e-13
  expect Matrix([[1.0, 0.999999], [0.999999, 1.0]]).log_determinant_error < 3e-9
}
