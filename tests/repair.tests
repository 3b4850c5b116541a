import math
import random
import spd { Matrix, Position, repair }
import ../support/rows { Rows, rows_by }
import ./exact
import ./samples {
  MediumSize, SmallSize, diagonal, gap, in_mixed_units, margin, product, scaled_gap, spread, tilted,
}

test "a negative eigenvalue is raised to the floor, and the other is kept" {
  expect gap(repair([[1.0, 2.0], [2.0, 1.0]], 1.0).rows(), [[2.0, 1.0], [1.0, 2.0]]) < 1e-13
}

test "sides that disagree are averaged" {
  expect repair([[2.0, 0.25], [0.75, 2.0]], 1.0).rows() == [[2.0, 0.5], [0.5, 2.0]]
}

test "a matrix just under the floor is raised" {
  expect repair([[2.0, 1.0], [1.0, 2.0]], 1.0000000000001).get(0, 1) < 1.0
}

test "a matrix that touches the floor in decimals is untouched" {
  (variance, covariance, floor) = each((1.2, 1.0, 0.2), (1000.001, 1000.0, 0.001))
  rows: Rows = [[variance, covariance], [covariance, variance]]
  expect variance - covariance < floor
  expect repair(rows, floor).rows() == rows
}

test "a thin matrix that's a third short of the floor is raised" {
  // Every eigenvalue but one is the lift.
  (size, lift, floor) = each((2, 3e-15, 4.5e-15), (100, 3e-12, 4.5e-12))
  repaired = repair(rows_by(size, (i, j) => if i == j { 1.0 + lift } else { 1.0 }), floor)
  expect repaired.axes()[0].value >= floor
}

test "a matrix with nothing above the floor becomes the floor" {
  rows = diagonal([each(0.0, -1e20, -1e308, -F64.max_value(), 0.1), 0.0])
  expect gap(repair(rows, 0.5).rows(), diagonal([0.5, 0.5])) < 1e-14
}

test "a singular matrix becomes valid, even if the floor is too small to show" {
  rows: Rows = [[1.0, 1.0], [1.0, 1.0]]
  expect gap(repair(rows, 1e-300).rows(), rows) < 1e-13
}

test "a matrix that meets the floor but is too thin for the positivity check is raised a little" {
  thin = 1.0 - F64(1).ldexp(-50)
  rows: Rows = [[1.0, thin], [thin, 1.0]]
  expect exact.exceeds(rows, diagonal([1e-16, 1e-16]))
  expect Matrix(rows) fails :not_positive

  repaired = repair(rows, 1e-16)
  for i in 0..2 { expect 0.0 < repaired.get(i, i) - 1.0 < 1e-13 }
}

test "a singular matrix keeps a small variance beside huge ones" {
  // The second variable is three times the first.
  rows: Rows = [[1e40, 3e40, 0.5e20], [3e40, 9e40, 1.5e20], [0.5e20, 1.5e20, 1.0]]
  expect scaled_gap(repair(rows, 1e-9).rows(), rows) < 1e-13
}

test "repairing a tiny block isn't swamped by a huge row" {
  repaired = repair([[1e20, 1e-5, 1e-5], [1e-5, 1e-12, 2e-12], [1e-5, 2e-12, 1e-12]], 1e-12)
  expected: Rows = [[1e20, 1e-5, 1e-5], [1e-5, 2e-12, 1e-12], [1e-5, 1e-12, 2e-12]]
  expect scaled_gap(repaired.rows(), expected) < 1e-13
}

test "what can't be repaired is refused" {
  expect repair([[1.0]], each(0.0, -1.0, F64.nan(), F64.infinity())) fails :bad_floor
  expect repair([], 1.0) fails :empty
  expect repair([[1.0, 2.0]], 1.0) fails :not_square
  expect repair([[1.0, 2.0], [3.0, F64.nan()]], 1.0) fails :not_finite(Position {
    row: 1,
    column: 1,
  })

  expect repair([[1.7e308, 1.79e308], [1.79e308, 1.7e308]], 1e308) fails :out_of_range
  expect repair(diagonal([F64.max_value(), 0.0]), 1.0) fails :out_of_range
}

test "a matrix that exactly touches the floor is untouched" (seed: u32, size: SmallSize) {
  var rng = random.new(seed)

  // Whole numbers keep this exact, and the column of zeros leaves one direction at the floor.
  factor = rows_by(size, (_, j) => if j == 0 { 0.0 } else { F64(rng.between(-1000, 1000)) })
  excess = product(factor, rows_by(size, (i, j) => factor[j][i]))
  rows = rows_by(size, (i, j) => excess[i][j] + if i == j { 3.0 } else { 0.0 })
  expect repair(rows, 3.0).rows() == rows
}

test "no entry is too faint for repair to leave alone" (seed: u32, size: MediumSize) {
  var rng = random.new(seed)
  faint = spread(edit rng, size, 320.0).map(x => x * 1e-163)
  rows = rows_by(size, (i, j) => if i == j { 2.0 } else { faint[max(i, j)] })
  expect repair(rows, 1.0).rows() == rows
}

test "repair only moves the eigenvalues that are under the floor" (seed: u32, size: SmallSize) {
  var rng = random.new(seed)
  values = List.filled_by(size, _ => rng.normal())
  rows = tilted(edit rng, values)

  // No matrix that meets the floor is nearer than this, and only one is this near.
  shortfall = values.sum(value => max(0.1 - value, 0.0).powi(2)).sqrt()
  repaired = repair(rows, 0.1)
  expect gap(repaired.rows(), rows).is_near(shortfall, 1e-12)
  expect repaired.axes()[0].value >= 0.1
}

test "what repair changes in a larger matrix is exactly above the floor" (
  seed: u32,
  size: MediumSize,
) {
  var rng = random.new(seed)
  rows = tilted(edit rng, List.filled_by(size, k => if k == 0 { -1.0 } else { rng.normal() }))
  floor = each(1e-20, 0.5)
  expect exact.exceeds(repair(rows, floor).rows(), diagonal(List.filled(size, floor)))
}

test "what repair changes is exactly above the floor, and then stays as it is" (
  seed: u32,
  size: SmallSize,
) {
  var rng = random.new(seed), values = spread(edit rng, size, 6.0)
  values[0] = -values[0]
  indefinite = tilted(edit rng, values)
  rows = in_mixed_units(edit rng, indefinite, each(0.0, 100.0))
  floor = each(1e-200, 1e-12, 1.0)
  repaired = repair(rows, floor)
  expect exact.exceeds(repaired.rows(), diagonal(List.filled(size, floor)))
  expect repair(repaired.rows(), floor) == repaired
}

test "however thin a matrix is, repair leaves it if it meets the floor, and never far under" (
  seed: u32,
  small: SmallSize,
  medium: MediumSize,
) {
  var rng = random.new(seed)
  size = each(small, medium)
  thinnest = 2.0 * margin(size) * F64(1e6).pow(rng.float())
  thin = tilted(edit rng, List.filled_by(size, k => if k == 0 or rng.chance(0.3) {
    thinnest
  } else {
    1.0
  }))

  rows = in_mixed_units(edit rng, thin, each(0.0, 4.0))

  offset = F64(1e-7).pow(rng.float()) * if rng.chance(0.5) { 1.0 } else { -0.5 }
  floor = Matrix(rows).axes()[0].value * (1.0 + offset)
  repaired = repair(rows, floor).rows()
  expect exact.exceeds(repaired, diagonal(List.filled(size, floor * (1.0 - 1.000001e-6))))
  if exact.exceeds(rows, diagonal(List.filled(size, floor))) { expect repaired == rows }
}

// The covariance of too few samples is singular, and within rounding of a valid matrix.
test "repair keeps every row of a singular covariance, whatever the units" (
  seed: u32,
  small: SmallSize,
  medium: MediumSize,
) {
  var rng = random.new(seed)
  size = each(small, medium)
  count = rng.between(1, size)
  var samples = List.filled_by(size, _ => List.filled_by(count, _ => rng.normal()))
  samples[rng.below(size)] = samples[0]
  covariance = rows_by(size, (i, j) => math.dot(samples[i], samples[j]))
  var rows = in_mixed_units(edit rng, covariance, each(0.0, 20.0, 100.0))

  // A variable that never varies is truly under the floor, and is all that should change.
  floor = 1e-200
  constant = rng.below(size)
  if each(false, true) {
    rows = rows_by(size, (i, j) => if i == constant or j == constant { 0.0 } else { rows[i][j] })
  }

  var expected = copy rows
  expected[constant][constant] = max(rows[constant][constant], floor)
  expect scaled_gap(repair(rows, floor).rows(), expected) < 4.0 * F64(size) * margin(size)
}
