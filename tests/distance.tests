import random
import spd { Matrix, Method, Symmetric, distance }
import ./samples { SmallSize, diagonal, in_mixed_units, positive, spread, transformed }

test "matrices with the same axes are as far apart as their eigenvalues' logarithms" {
  a = Matrix(diagonal([1.0, 2.0]))
  b = Matrix(diagonal([F64(3).exp(), 2.0 * F64(-4).exp()]))
  expect distance(a, b).is_near(5.0, 1e-14)
  expect distance(a, b, :log_euclidean).is_near(5.0, 1e-14)
  expect distance(a, b, :log_cholesky).is_near(2.5, 1e-14)
}

test "the log-Cholesky distance counts the factor's entries below the diagonal once" {
  sheared = Matrix([[1.0, 3.0], [3.0, 10.0]])
  expect distance(Matrix(diagonal([1.0, 1.0])), sheared, :log_cholesky) == 3.0
}

test "matrices of different sizes have no distance" {
  small = Matrix([[1.0]])
  large = Matrix(diagonal([1.0, 1.0]))
  expect distance(small, large, each(Method.all)) fails :different_sizes
  expect small.log().distance_to(large.log()) fails :different_sizes
}

test "a distance doesn't overflow on the way" {
  expect distance(Matrix([[1e-300]]), Matrix([[1e300]])).is_near(600.0 * F64(10).ln(), 1e-12)
  leaning = Matrix([[1.0, 1e154], [1e154, 1.5e308]])
  opposite = Matrix([[1.0, -1e154], [-1e154, 1.5e308]])
  expect distance(leaning, opposite, :log_cholesky) == 2e154
  expect Symmetric([[1e-200]]).distance_to(Symmetric([[0.0]])) == 1e-200
  expect Symmetric([[1e308]]).distance_to(Symmetric([[-1e308]])) fails :out_of_range
}

test "each method's distance is a metric" (seed: u32, size: SmallSize, method: Method) {
  var rng = random.new(seed)
  a = Matrix(positive(edit rng, size, 4.0))
  b = Matrix(positive(edit rng, size, 4.0))
  c = Matrix(positive(edit rng, size, 4.0))
  expect distance(a, a, method) == 0.0 and distance(a, b, method) > 0.0
  expect distance(a, b, method).is_near(distance(b, a, method), 1e-10)
  expect distance(a, c, method) <= distance(a, b, method) + distance(b, c, method) + 1e-10
}

test "the accurate distance is the same in any coordinates" (seed: u32, size: SmallSize) {
  var rng = random.new(seed)
  a = positive(edit rng, size, 2.0)
  b = positive(edit rng, size, 2.0)
  change = each(positive(edit rng, size, 1.0), diagonal(spread(edit rng, size, 280.0)))
  moved = distance(Matrix(transformed(a, change)), Matrix(transformed(b, change)))
  expect moved.is_near(distance(Matrix(a), Matrix(b)), 1e-11)
}

test "the accurate distance is the same both ways, in unrelated units" (
  seed: u32,
  size: SmallSize,
) {
  var rng = random.new(seed)
  round = positive(edit rng, size, 2.0)
  a = Matrix(in_mixed_units(edit rng, round, 100.0))
  b = Matrix(in_mixed_units(edit rng, round, 100.0))
  expect distance(a, b).is_near(distance(b, a), 1e-11)
}
