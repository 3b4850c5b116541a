import random
import spd { Matrix, Method, blend, distance, path }
import ./exact
import ./samples { SmallSize, diagonal, in_mixed_units, positive, product, scaled_gap }

test "two thin ellipses that cross blend into a small circle, and not a fat one" {
  wide = Matrix(diagonal([100.0, 0.01]))
  tall = Matrix(diagonal([0.01, 100.0]))
  expect scaled_gap(blend(wide, tall, 0.5, each(Method.all)).rows(), diagonal([1.0, 1.0])) < 1e-14
}

test "a path begins and ends exactly at its ends" {
  a = Matrix([[2.0, 0.7], [0.7, 0.3]])
  b = Matrix([[0.1, -0.2], [-0.2, 9.0]])
  route = path(a, b, each(Method.all))
  expect route.at(0.0) == a and route.at(1.0) == b
}

test "a fraction outside the path is refused" {
  fraction = each(-1e-300, 1.0000000000000002, F64.nan(), F64.infinity())
  expect blend(Matrix([[1.0]]), Matrix([[2.0]]), fraction, each(Method.all)) fails :bad_fraction
}

test "matrices of different sizes have no path" {
  expect path(
    Matrix([[1.0]]),
    Matrix(diagonal([1.0, 1.0])),
    each(Method.all),
  ) fails :different_sizes
}

test "a path can cross the whole range of floats" {
  point = blend(Matrix([[1e-300]]), Matrix([[1e300]]), 0.75, each(Method.all))
  expect (point.get(0, 0) / 1e150).is_near(1.0, 1e-12)
}

test "ends that are too far apart for a method have no blend by it, even at 0" {
  a = Matrix(diagonal([1e300, 1e-300]))
  b = Matrix(diagonal([1e-300, 1e300]))
  method = each<Method>(:affine_invariant, :log_euclidean)
  expect blend(a, b, each(0.0, 0.5, 1.0), method) fails :out_of_range

  expect blend(a, b, 0.0, :log_cholesky) == a
  expect scaled_gap(blend(a, b, 0.5, :log_cholesky).rows(), diagonal([1.0, 1.0])) < 1e-12
}

test "a path is covered at a steady speed" (seed: u32, size: SmallSize, method: Method) {
  var rng = random.new(seed)
  a = Matrix(positive(edit rng, size, 3.0))
  b = Matrix(positive(edit rng, size, 3.0))
  fraction = rng.float()
  point = blend(a, b, fraction, method)
  length = distance(a, b, method)
  expect distance(a, point, method).is_near(fraction * length, 1e-9)
  expect distance(point, b, method).is_near((1.0 - fraction) * length, 1e-9)
}

test "the accurate midpoint X solves X A^-1 X = B" (seed: u32, size: SmallSize) {
  var rng = random.new(seed)
  a = Matrix(positive(edit rng, size, 2.0))
  b = Matrix(positive(edit rng, size, 2.0))
  middle = blend(a, b, 0.5).rows()
  expect scaled_gap(product(product(middle, a.inverse().rows()), middle), b.rows()) < 1e-12
}

test "the accurate path is the same both ways, in unrelated units" (seed: u32, size: SmallSize) {
  var rng = random.new(seed)
  round = positive(edit rng, size, 2.0)
  a = Matrix(in_mixed_units(edit rng, round, 100.0))
  b = Matrix(in_mixed_units(edit rng, round, 100.0))
  expect scaled_gap(blend(a, b, 0.25).rows(), blend(b, a, 0.75).rows()) < 1e-12
}

test "a path keeps the correlation of a row that shrinks with one that grows enormously" {
  a = Matrix(diagonal([1e-200, 1e-200]))
  b = Matrix([[1e-300, 0.5e-50], [0.5e-50, 1e200]])
  expect scaled_gap(blend(a, b, 0.999).rows(), blend(b, a, 0.001).rows()) < 1e-12
}

test "a blend's exact determinant is the geometric blend of its inputs'" (
  seed: u32,
  size: SmallSize,
  method: Method,
) {
  var rng = random.new(seed)
  a = positive(edit rng, size, 4.0)
  b = positive(edit rng, size, 4.0)
  fraction = rng.float()
  point = blend(Matrix(a), Matrix(b), fraction, method)
  expected = (1.0 - fraction) * exact.log_determinant(a) + fraction * exact.log_determinant(b)
  expect exact.log_determinant(point.rows()).is_near(expected, 1e-9)
}

test "a matrix blended with itself isn't refused for its rounding" (
  seed: u32,
  size: SmallSize,
  method: Method,
) {
  var rng = random.new(seed)
  matrix = Matrix(positive(edit rng, size, each(0.0, 1e-9, 2.0, 12.0)))
  expect scaled_gap(blend(matrix, matrix, rng.float(), method).rows(), matrix.rows()) < 1e-12
}
