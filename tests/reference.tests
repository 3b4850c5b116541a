// The answers here were worked out from the textbook formulas by mpmath 1.3, to 60 digits. The
// first two also check the model in precise.tests.

import spd { Matrix, blend, distance, weighted_mean }
import ../support/rows { Rows }
import ./precise { Grid }
import ./samples { gap, scaled_gap }

const a: Rows = [[4.0, 1.0, -2.0], [1.0, 3.0, 0.5], [-2.0, 0.5, 6.0]]
const b: Rows = [[1.0, -2.0, 0.25], [-2.0, 9.0, 1.0], [0.25, 1.0, 2.0]]
const c: Rows = [[20.0, 7.0, 3.0], [7.0, 3.0, 1.0], [3.0, 1.0, 0.5]]

test "a cube root" {
  expected: Rows = [
    [1.5303723431021459, 0.1669021415746282, -0.248261219850176],
    [0.1669021415746282, 1.4176474749502685, 0.08915394167391946],
    [-0.248261219850176, 0.08915394167391946, 1.7814849983956245],
  ]

  actual = Matrix(a).root(3)
  expect scaled_gap(actual.rows(), expected) < 1e-13
  expect scaled_gap(Grid.of(a).power(1.0 / 3.0).rows(), expected) < 1e-13
}

test "a logarithm" {
  expected: Rows = [
    [2.550857297249308, 1.236922330054613, 0.9335250247091719],
    [1.236922330054613, -0.29173075100901724, -0.06534608280365786],
    [0.9335250247091719, -0.06534608280365786, -2.9522737268002364],
  ]

  actual = Matrix(c).log()
  expect gap(actual.rows(), expected) < 1e-13
  expect gap(Grid.of(c).log().rows(), expected) < 1e-13
}

test "an accurate blend" {
  expected: Rows = [
    [2.268832257158143, 0.1425897445995924, -0.6830674672485376],
    [0.1425897445995924, 3.631368105215056, 0.8036396460944427],
    [-0.6830674672485376, 0.8036396460944427, 4.238223898749831],
  ]

  actual = blend(Matrix(a), Matrix(b), 0.25)
  expect scaled_gap(actual.rows(), expected) < 1e-13
}

test "an accurate mean" {
  expected: Rows = [
    [5.990249545101629, 1.85005235780514, 0.9120477092224419],
    [1.85005235780514, 1.9136758459155494, 0.23773559743072506],
    [0.9120477092224419, 0.23773559743072506, 0.3580062978162366],
  ]

  actual = weighted_mean([Matrix(a), Matrix(b), Matrix(c)], [1.0, 2.0, 5.0])
  expect scaled_gap(actual.rows(), expected) < 1e-13
}

test "a log-Euclidean mean" {
  expected: Rows = [
    [6.116171891745921, 2.12099027818046, 1.1314019846396244],
    [2.12099027818046, 2.1167063542535005, 0.36625141098218705],
    [1.1314019846396244, 0.36625141098218705, 0.41700471405423983],
  ]

  actual = weighted_mean([Matrix(a), Matrix(b), Matrix(c)], [1.0, 2.0, 5.0], :log_euclidean)
  expect scaled_gap(actual.rows(), expected) < 1e-13
}

test "a log-Cholesky mean" {
  expected: Rows = [
    [7.733947972985648, 1.503907190788802, 0.9921563604268658],
    [1.503907190788802, 1.4602892414469373, 0.4100856713981342],
    [0.9921563604268658, 0.4100856713981342, 0.36146697534611255],
  ]

  actual = weighted_mean([Matrix(a), Matrix(b), Matrix(c)], [1.0, 2.0, 5.0], :log_cholesky)
  expect scaled_gap(actual.rows(), expected) < 1e-13
}

test "distances" {
  expect distance(Matrix(a), Matrix(b)).is_near(3.13098098571017, 1e-13)
  expect distance(Matrix(a), Matrix(b), :log_euclidean).is_near(3.10483822551131, 1e-13)
  expect distance(Matrix(a), Matrix(b), :log_cholesky).is_near(2.951270813563766, 1e-13)
}
