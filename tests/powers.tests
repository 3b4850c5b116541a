import random
import spd { Matrix }
import ./samples { SmallSize, diagonal, in_mixed_units, positive, rows_by, scaled_gap }

test "the axes of a tilted ellipse come smallest first" {
  axes = Matrix([[2.0, 1.0], [1.0, 2.0]]).axes()
  expect axes[0].value.is_near(1.0, 1e-15) and axes[1].value.is_near(3.0, 2e-15)
  expect (axes[0].direction[0] * axes[0].direction[1]).is_near(-0.5, 1e-15)
  expect (axes[1].direction[0] * axes[1].direction[1]).is_near(0.5, 1e-15)
}

test "a tiny eigenvalue keeps its digits beside a huge one" {
  axes = Matrix([[1e-200, 0.5], [0.5, 1e200]]).axes()
  expect (axes[0].value / 0.75e-200).is_near(1.0, 1e-14)
  expect (axes[1].value / 1e200).is_near(1.0, 1e-14)
}

test "eigenvalues that floats can't hold are refused" {
  expect Matrix([[1.7e308, 1.6e308], [1.6e308, 1.7e308]]).axes() fails :out_of_range
  expect Matrix(diagonal([1e308, 1e-308])).axes() fails :out_of_range
}

test "the axes are perpendicular, and add up to the matrix" (seed: u32, size: SmallSize) {
  var rng = random.new(seed)
  thin = positive(edit rng, size, each(0.0, 2.0, 13.0))
  rows = in_mixed_units(edit rng, thin, each(0.0, 200.0))
  axes = Matrix(rows).axes()
  overlaps = rows_by(size, (i, j) => axes.sum(axis => axis.direction[i] * axis.direction[j]))
  expect scaled_gap(overlaps, diagonal(List.filled(size, 1.0))) < 1e-14

  total = rows_by(size, (i, j) => axes.sum(a => a.value * a.direction[i] * a.direction[j]))
  expect scaled_gap(total, rows) < 1e-13
}
