import random
import spd { Matrix }
import ../support/rows { rows_by }
import ./exact
import ./samples { SmallSize, diagonal, positive, spread, tilted, transformed }

test "a matrix that encloses another is larger" {
  outer = Matrix([[4.0, 1.0], [1.0, 3.0]])
  inner = Matrix(diagonal([2.0, 2.0]))
  expect outer.is_larger_than(inner) and outer.is_at_least(inner)
  expect not inner.is_larger_than(outer) and not inner.is_at_least(outer)
}

test "larger entries and larger eigenvalues aren't enough" {
  a = Matrix([[3.0, 1.0], [1.0, 3.0]])
  b = Matrix([[2.5, -1.0], [-1.0, 2.5]])
  expect not a.is_larger_than(b) and not a.is_at_least(b)
  expect not b.is_larger_than(a) and not b.is_at_least(a)
}

test "a tie in one direction is at least as large, but not larger" {
  a = Matrix([[3.0, 2.0], [2.0, 3.0]])
  b = Matrix(diagonal([1.0, 1.0]))
  expect a.is_at_least(b) and not a.is_larger_than(b) and not b.is_at_least(a)
}

test "a matrix ties with itself, even at the ends of the floats" {
  matrix = Matrix(diagonal([each(1.0, 5e-324, F64.max_value()), 1.0]))
  expect matrix.is_at_least(matrix) and not matrix.is_larger_than(matrix)
}

test "a huge direction doesn't hide a shortfall in a tiny one" {
  expect not Matrix(diagonal([1e300, 1e-300])).is_at_least(Matrix(diagonal([1.0, 1.00001e-300])))
  expect not Matrix([[1e-300]]).is_at_least(Matrix([[1e300]]))
}

test "matrices of different sizes can't be compared" {
  expect Matrix([[1.0]]).is_larger_than(Matrix(diagonal([1.0, 1.0]))) fails :different_sizes
  expect Matrix([[1.0]]).is_at_least(Matrix(diagonal([1.0, 1.0]))) fails :different_sizes
}

test "near a tie, the answers agree with exact arithmetic" (seed: u32, size: SmallSize) {
  var rng = random.new(seed), excess = spread(edit rng, size, 2.0)
  excess[0] = each(-1e-11, -1e-15, 0.0, 1e-15, 1e-11)
  base = positive(edit rng, size, 2.0)
  extra = tilted(edit rng, excess)
  units = diagonal(spread(edit rng, size, each(0.0, 100.0)))
  a = Matrix(transformed(rows_by(size, (i, j) => base[i][j] + extra[i][j]), units))
  b = Matrix(transformed(base, units))

  is_truly_larger = exact.exceeds(a.rows(), b.rows())
  expect is_truly_larger or not a.is_larger_than(b)
  expect a.is_at_least(b) or not is_truly_larger
  if excess[0].abs() == 1e-11 {
    expect a.is_larger_than(b) == is_truly_larger and a.is_at_least(b) == is_truly_larger
  }
}
