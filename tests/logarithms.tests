import random
import spd { Matrix, Symmetric, blend }
import ../support/rows { Rows, rows_by }
import ./samples { SmallSize, diagonal, gap, in_mixed_units, positive, product, scaled_gap, tilted }

test "the logarithm of the identity is zero, and back again" {
  identity = Matrix(diagonal([1.0, 1.0, 1.0]))
  expect identity.log().rows() == diagonal([0.0, 0.0, 0.0])
  expect identity.log().exp() == identity
}

test "the exponential of a swap is made of cosh and sinh" {
  expected: Rows = [[F64(2).cosh(), F64(2).sinh()], [F64(2).sinh(), F64(2).cosh()]]
  expect scaled_gap(Symmetric([[0.0, 2.0], [2.0, 0.0]]).exp().rows(), expected) < 1e-14
  expect gap(Matrix(expected).log().rows(), [[0.0, 2.0], [2.0, 0.0]]) < 1e-13
}

test "an exponential that overflows, underflows or is too thin to stay positive fails" {
  expect Symmetric([[each(710.0, -750.0)]]).exp() fails :out_of_range
  expect Symmetric([[0.0, 30.0], [30.0, 0.0]]).exp() fails :out_of_range
  expect Symmetric([[1e308, 1e308], [1e308, 1e308]]).exp() fails :out_of_range
}

test "the exponential agrees with its power series" (seed: u32, size: SmallSize) {
  var rng = random.new(seed)
  values = List.filled_by(size, _ => F64(rng.between(-2, 2)))  // Often equal, and often 0.
  rows = tilted(edit rng, values)
  var term = diagonal(List.filled(size, 1.0)), series = copy term
  for k in 1..30 {
    next = product(term, rows)
    term = rows_by(size, (i, j) => next[i][j] / F64(k))
    series = rows_by(size, (i, j) => series[i][j] + term[i][j])
  }

  expect scaled_gap(Symmetric(rows).exp().rows(), series) < 1e-13
}

test "the exponential undoes the logarithm" (seed: u32, size: SmallSize) {
  var rng = random.new(seed)
  rows = positive(edit rng, size, each(2.0, 12.0))
  expect scaled_gap(Matrix(rows).log().exp().rows(), rows) < 1e-12
}

test "a correlation between a huge row and a tiny one survives the logarithm" {
  rows: Rows = [[1e-40, 0.5], [0.5, 1e40]]
  expect scaled_gap(Matrix(rows).log().exp().rows(), rows) < 1e-13
}

test "a correlation survives the logarithm across the whole range that's accepted" {
  huge = each(1e140, 1e160, 1e280)
  rows: Rows = [[huge, 0.5], [0.5, 1.0 / huge]]
  expect scaled_gap(Matrix(rows).log().exp().rows(), rows) < 1e-12
}

test "the exponential undoes the logarithm, whatever the units" (seed: u32, size: SmallSize) {
  var rng = random.new(seed)
  round = positive(edit rng, size, 2.0)
  rows = in_mixed_units(edit rng, round, each(20.0, 100.0))
  expect scaled_gap(Matrix(rows).log().exp().rows(), rows) < 1e-11
}

test "many equal eigenvalues beside a much larger one have an exponential" {
  (size, large) = each((41, 1e12), (101, 1e6))
  var rows = rows_by(size, (i, j) => if i == j { 1.0 } else if min(i, j) > 0 { 0.9 } else { 0.0 })
  rows[0][0] = large
  matrix = Matrix(rows)
  expect scaled_gap(matrix.log().exp().rows(), rows) < 1e-11
  expect scaled_gap(blend(matrix, matrix, 0.3, :log_euclidean).rows(), rows) < 1e-11
}
