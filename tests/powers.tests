import random
import spd { Matrix }
import ../support/rows { Rows, rows_by }
import ./samples { SmallSize, diagonal, in_mixed_units, positive, product, scaled_gap }

test "the axes of a tilted ellipse come smallest first" {
  axes = Matrix([[2.0, 1.0], [1.0, 2.0]]).axes()
  expect axes[0].value.is_near(1.0, 1e-15) and axes[1].value.is_near(3.0, 2e-15)
  expect (axes[0].direction[0] * axes[0].direction[1]).is_near(-0.5, 1e-15)
  expect (axes[1].direction[0] * axes[1].direction[1]).is_near(0.5, 1e-15)
}

test "a tiny eigenvalue keeps its digits beside a huge one" {
  axes = Matrix([[1e-200, 0.5], [0.5, 1e200]]).axes()
  expect (axes[0].value / 0.75e-200).is_near(1.0, 1e-14)
  expect (axes[1].value / 1e200).is_near(1.0, 1e-14)
}

test "eigenvalues that floats can't hold are refused" {
  expect Matrix([[1.7e308, 1.6e308], [1.6e308, 1.7e308]]).axes() fails :out_of_range
  expect Matrix(diagonal([1e308, 1e-308])).axes() fails :out_of_range
}

test "the axes are perpendicular, and add up to the matrix" (seed: u32, size: SmallSize) {
  var rng = random.new(seed)
  thin = positive(edit rng, size, each(0.0, 2.0, 13.0))
  rows = in_mixed_units(edit rng, thin, each(0.0, 200.0))
  axes = Matrix(rows).axes()
  overlaps = rows_by(size, (i, j) => axes.sum(axis => axis.direction[i] * axis.direction[j]))
  expect scaled_gap(overlaps, diagonal(List.filled(size, 1.0))) < 1e-14

  total = rows_by(size, (i, j) => axes.sum(a => a.value * a.direction[i] * a.direction[j]))
  expect scaled_gap(total, rows) < 1e-13
}

test "roots and powers of simple matrices" {
  expect Matrix(diagonal([4.0, 9.0])).sqrt().rows() == diagonal([2.0, 3.0])
  matrix = Matrix([[2.0, 1.0], [1.0, 2.0]])
  expect matrix.power(0.0).rows() == diagonal([1.0, 1.0])
  expect matrix.power(1.0) == matrix and matrix.root(1) == matrix
  expect scaled_gap(matrix.power(3.0).rows(), [[14.0, 13.0], [13.0, 14.0]]) < 1e-14
  expect scaled_gap(Matrix([[14.0, 13.0], [13.0, 14.0]]).root(3).rows(), matrix.rows()) < 1e-14
  expect scaled_gap(Matrix([[2.0, 1.0], [1.0, 1.0]]).inverse().rows(), [[1.0, -1.0], [-1.0, 2.0]])
    < 1e-14
}

test "an exponent or a degree that means nothing is refused" {
  matrix = Matrix([[2.0]])
  expect matrix.power(each(F64.nan(), F64.infinity(), -F64.infinity())) fails :bad_exponent
  expect matrix.root(each(0, -2)) fails :bad_exponent
}

test "a power that overflows, underflows or is too thin to stay positive fails" {
  expect Matrix([[1e200]]).power(each(2.0, -2.0, 1e308)) fails :out_of_range
  expect Matrix([[5e-324]]).inverse() fails :out_of_range
  expect Matrix([[2.0, 1.0], [1.0, 2.0]]).power(40.0) fails :out_of_range
}

test "a square root times itself is the matrix" (seed: u32, size: SmallSize) {
  var rng = random.new(seed)
  thin = positive(edit rng, size, each(2.0, 13.0))
  rows = in_mixed_units(edit rng, thin, each(0.0, 200.0))
  root = Matrix(rows).sqrt().rows()
  expect scaled_gap(product(root, root), rows) < 1e-13
}

test "a square keeps a faint correlation that it magnifies" {
  (first, coupling, second) = each((1.0, 1e-7, 1e20), (1e20, 1e-7, 1.0), (1e-100, 1e-100, 1.0))
  rows: Rows = [[first, coupling], [coupling, second]]
  expect scaled_gap(Matrix(rows).power(2.0).rows(), product(rows, rows)) < 1e-14
}

test "the inverse undoes the matrix" (seed: u32, size: SmallSize) {
  var rng = random.new(seed)
  rows = positive(edit rng, size, 2.0)
  identity = diagonal(List.filled(size, 1.0))
  expect scaled_gap(product(Matrix(rows).inverse().rows(), rows), identity) < 1e-12
}

test "the power -1/2 squares to the inverse, whatever the units" (seed: u32, size: SmallSize) {
  var rng = random.new(seed)
  round = positive(edit rng, size, 2.0)
  matrix = Matrix(in_mixed_units(edit rng, round, each(0.0, 200.0)))
  whitener = matrix.power(-0.5).rows()
  expect scaled_gap(product(whitener, whitener), matrix.inverse().rows()) < 1e-12
}
