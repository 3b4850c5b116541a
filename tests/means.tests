import random
import spd { Matrix, Method, blend, mean, weighted_mean }
import ../support/rows { Rows, rows_by }
import ./exact
import ./samples { SmallSize, diagonal, gap, positive, scaled_gap, spread, tilted, transformed }

type Count = Int where 1 <= it <= 6

test "matrices with the same axes average to the geometric means of their eigenvalues" {
  matrices = [
    Matrix(diagonal([1.0, 9.0])),
    Matrix(diagonal([8.0, 3.0])),
    Matrix(diagonal([1.0, 1.0])),
  ]
  expect scaled_gap(mean(matrices, each(Method.all)).rows(), diagonal([2.0, 3.0])) < 1e-14
}

test "inputs that have no mean are refused" {
  one = Matrix([[1.0]])
  expect mean([]) fails :no_matrices
  expect weighted_mean([one, Matrix(diagonal([1.0, 1.0]))], [1.0, 0.0]) fails :different_sizes
  expect weighted_mean([one, one], [1.0]) fails :wrong_weight_count
  expect weighted_mean([one, one], [1.0, each(-0.1, F64.nan(), F64.infinity())]) fails :bad_weight(
    1
  )
  expect weighted_mean([one, one], [0.0, 0.0]) fails :no_positive_weight
}

test "only the weights' ratios matter, and a weight of 0 leaves a matrix out" {
  method = each(Method.all)
  a = Matrix([[2.0, 0.7], [0.7, 0.3]])
  b = Matrix([[0.1, -0.2], [-0.2, 9.0]])
  outlier = Matrix(diagonal([1e308, 1e-308]))
  unit = each(1.0, 5e307, 5e-324)
  center = weighted_mean([a, outlier, b], [unit, 0.0, 3.0 * unit], method)
  expect scaled_gap(center.rows(), blend(a, b, 0.75, method).rows()) < 1e-13
  expect weighted_mean([outlier, b], [0.0, unit], method) == b
}

test "very thin ellipses that fan out evenly average to a circle" {
  matrices = List.filled_by(3, k => {
    angle = F64(10 + 60 * k).to_radians()
    turn: Rows = [[angle.cos(), -angle.sin()], [angle.sin(), angle.cos()]]
    Matrix(transformed(diagonal([1e6, 1e-6]), turn))
  })

  expect scaled_gap(mean(matrices).rows(), diagonal([1.0, 1.0])) < 1e-4
}

test "the inputs' pulls on the accurate mean cancel" (seed: u32, size: SmallSize, count: Count) {
  var rng = random.new(seed)
  inputs = List.filled_by(count, _ => positive(edit rng, size, 4.0))
  weights = List.filled_by(count, _ => 0.01 + rng.float())
  whitener = weighted_mean(inputs.map(rows => Matrix(rows)), weights).power(-0.5).rows()
  logs = inputs.map(rows => Matrix(transformed(rows, whitener)).log())
  net = rows_by(size, (i, j) => List.filled_by(count, k => weights[k] * logs[k].get(i, j)).sum())
  expect gap(net, rows_by(size, (_, _) => 0.0)) < 1e-9
}

test "the accurate mean is the same in any units" (seed: u32, size: SmallSize, count: Count) {
  var rng = random.new(seed)
  inputs = List.filled_by(count, _ => positive(edit rng, size, 2.0))
  units = diagonal(spread(edit rng, size, 280.0))
  expected = transformed(mean(inputs.map(rows => Matrix(rows))).rows(), units)
  actual = mean(inputs.map(rows => Matrix(transformed(rows, units))))
  expect scaled_gap(actual.rows(), expected) < 1e-12
}

test "a mean's exact determinant is the geometric mean of its inputs'" (
  seed: u32,
  size: SmallSize,
  count: Count,
  method: Method,
) {
  var rng = random.new(seed)
  inputs = List.filled_by(count, _ => positive(edit rng, size, 4.0))
  weights = List.filled_by(count, _ => 0.01 + rng.float())
  center = weighted_mean(inputs.map(rows => Matrix(rows)), weights, method)
  logs = List.filled_by(count, k => weights[k] * exact.log_determinant(inputs[k]))
  expect exact.log_determinant(center.rows()).is_near(logs.sum() / weights.sum(), 1e-9)
}

// Equal determinants leave nothing but rounding between them.
test "turned copies of one thin matrix have a mean" (
  seed: u32,
  size: SmallSize,
  count: Count,
  method: Method,
) {
  var rng = random.new(seed)
  values = spread(edit rng, size, if method == :log_cholesky { 4.0 } else { 13.0 })
  expect mean(List.filled_by(count, _ => Matrix(tilted(edit rng, values))), method) succeeds
}

test "rounding doesn't build up over thousands of matrices" {
  method = each(Method.all)
  pair = [Matrix([[2.0, 1.0], [1.0, 1.0]]), Matrix([[1.0, -3.0], [-3.0, 10.0]])]
  center = mean(List.filled_by(3000, i => pair[i / 1500]), method)
  expect scaled_gap(center.rows(), mean(pair, method).rows()) < 1e-14
}
