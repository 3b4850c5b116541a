import random

type Kind = dense | banded | graded | equal | zero
type Rows = Int where 1 <= it <= 24

fn entry_of(kind: Kind, row: Int, column: Int, draw: F64) -> F64 {
  match kind {
    :dense => draw
    :banded => if row - column == 1 { 1.0 } else { 0.0 }
    :graded => draw * F64(1e-12).powi(row + column)
    :equal => if row == column { 1.0 } else { 0.9 }
    :zero => 0.0
  }
}

test "the axes are perpendicular, and rebuild the matrix" (seed: u32, size: Rows, kind: Kind) {
  var rng = random.new(seed)
  unit = each(1e-200, 1.0, 1e200)
  draws = List.filled_by(size, _ => List.filled_by(size, _ => unit * rng.normal()))
  lower = Square.lower(size, (row, column) => entry_of(kind, row, column, draws[row][column]))
  found = spectrum(lower)
  rounding = 16.0 * F64(size) * F64.epsilon()
  expect found.axes.times_transpose().minus(Square.identity(size)).norm() <= rounding
  expect found.axes.outer_sum(found.values).minus(lower).norm() <= rounding * lower.norm()
}

test "an entry that isn't finite is refused" {
  expect spectrum(Square.diagonal([1.0, each(F64.nan(), F64.infinity())])) fails :out_of_range
}

test "equal eigenvalues settle, even if they're joined by less than their last digit" {
  var band = Band { axes: Square.identity(2), diagonal: [3.0, 3.0], couplings: [1e-16] }
  band.split_off(1)
  expect band.diagonal == [3.0, 3.0]
}
