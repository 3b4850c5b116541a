// With no decimals, `repair_correlations` gives the nearest table that meets the floor.

import math
import random
import spd { Matrix, repair_correlations }
import ../support/rows { Rows, rows_by }
import ./exact
import ./samples { MediumSize, SmallSize, diagonal, in_mixed_units, margin, spread }
import ./tables {
  Groups, expect_promises, floors_of, four, higham, is_kept, random_groups, random_table,
}

test "a correlation beyond 1 comes down to the floor, and the variances stay" {
  (floor, covariance) = each((0.1, 5.4), (1.0, 0.0), (1e-300, 6.0))
  repaired = repair_correlations([[4.0, 12.5], [11.5, 9.0]], floor)
  expect repaired.get(0, 0) == 4.0 and repaired.get(1, 1) == 9.0
  expect repaired.get(0, 1).is_near(covariance, 6e-6) and repaired.get(0, 1) < 6.0
}

test "a floor of 1 leaves no correlation at all" {
  expect repair_correlations([[4.0, 12.5], [11.5, 9.0]], 1.0).rows() == diagonal([4.0, 9.0])
}

test "Higham's example is repaired, and then stays as it is" {
  repaired = repair_correlations(higham, 1e-9)
  expect repaired.get(0, 1).is_near(0.7606898, 1e-6)
  expect repaired.get(1, 2).is_near(0.7606898, 1e-6)
  expect repaired.get(0, 2).is_near(0.1572981, 1e-6)
  expect repair_correlations(repaired.rows(), 1e-9) == repaired
}

test "the floor applies to the correlations, whatever the units" {
  rows: Rows = [[1e4, 90.0, 0.009], [90.0, 1.0, -9e-5], [0.009, -9e-5, 1e-8]]
  repaired = repair_correlations(rows, 0.01)
  for i in 0..3 { expect repaired.get(i, i) == rows[i][i] }
  expect repaired.get(0, 1).is_near(49.5, 1e-4)
  expect repaired.get(0, 2).is_near(0.00495, 1e-8)
  expect repaired.get(1, 2).is_near(-4.95e-5, 1e-10)

  touching: Rows = [[1e-12, 0.5], [0.5, 1e12]]
  expect repair_correlations(touching, 0.5).rows() == touching
}

test "it's the average of mirrored entries that's kept" {
  rows: Rows = [[1.0, 0.25, 2.0], [0.75, 1.0, 0.0], [2.0, 0.0, 1.0]]
  expect repair_correlations(rows, 0.1, [[0, 1]]).get(0, 1) == 0.5
  expect repair_correlations([[1.0, 0.25], [0.75, 1.0]], 0.1).rows() == [[1.0, 0.5], [0.5, 1.0]]
}

test "with no decimals, an answer has all of a float's digits" {
  expect repair_correlations(four, 0.05, [[0, 2], [3, 1]]).get(0, 1) == 0.5372536921245428
}

test "a table that meets the floor but is too thin for the positivity check keeps its diagonal" {
  thin = 1.0 - F64(1).ldexp(-50)
  rows: Rows = [[1.0, thin], [thin, 1.0]]
  repaired = repair_correlations(rows, 1e-16)
  expect repaired.get(0, 0) == 1.0 and repaired.get(1, 1) == 1.0
  expect 0.0 < thin - repaired.get(0, 1) < 1e-6
  expect repair_correlations(rows, 1e-16, [[0, 1]]) fails :unkeepable_group(0)
}

test "a table is untouched if it meets the floor, and its group is refused if it's under" (
  seed: u32,
  size: SmallSize,
) {
  var rng = random.new(seed)
  all = List.filled_by(size, row => row)
  least = F64(1e-13).pow(rng.float())
  correlations = random_table(edit rng, size, [all], least)
  rows = in_mixed_units(edit rng, correlations, 100.0)
  floor = min(1.0, least * (1.0 + F64(1e-12).pow(rng.float()) * each(1.0, -0.5)))

  if exact.exceeds(rows, floors_of(rows, floor)) {
    expect repair_correlations(rows, floor, each<Groups>([], [all])) == Matrix(rows)
  } else if not exact.exceeds(rows, floors_of(rows, floor * (1.0 - 1.000001e-6)))
      or not exact.exceeds_when_lifted(rows, floors_of(rows, floor), 1.25 * margin(size)) {
    expect repair_correlations(rows, floor, [all]) fails :unkeepable_group(0)
    expect_promises(rows, floor, [])
  }
}

// The accuracy that's promised for these groups.
fn tolerance(correlations: Rows, floor: F64, groups: Groups) -> F64 {
  is_thin = groups.any(group => {
    own = rows_by(group.size, (i, j) => correlations[group[i]][group[j]])
    group.size > 1 and not exact.exceeds(own, floors_of(own, floor + 0.01))
  })

  if is_thin { 1e-3 } else { 1e-6 }
}

fn expect_nearest(correlations: Rows, floor: F64, groups: Groups, expected: Rows, units: [F64]) {
  rows = rows_by(units.size, (i, j) => correlations[i][j] * (units[i] * units[j]))
  repaired = repair_correlations(rows, floor, groups)
  allowed = tolerance(correlations, floor, groups)
  for i in 0..units.size {
    for j in 0..i {
      expect (repaired.get(i, j) / units[i] / units[j]).is_near(expected[i][j], allowed)
    }
  }
}

// Take a table that touches the floor in some directions, and push it further down in just those.
// It's then the nearest valid one to the result, whichever of its entries are put back and kept.
test "the nearest table is found, where it was chosen first" (
  seed: u32,
  small: SmallSize,
  medium: MediumSize,
) {
  var rng = random.new(seed)
  size = if rng.chance(0.8) { small } else { medium }
  floor = each(1e-7, 0.3, 0.9999)
  groups = random_groups(edit rng, size)
  nearest = random_table(edit rng, size, [List.filled_by(size, row => row)], floor)
  touching = Matrix(nearest).axes().filter(axis => axis.value < floor + 1e-13)
  pushes = touching.map(_ => F64(1e-4).pow(rng.float()))
  given = rows_by(size, (i, j) => {
    if is_kept(groups, i, j) { return nearest[i][j] }
    nearest[i][j] - math.sum_of_pairs(touching, pushes, (axis, push) => {
      push * (axis.direction[i] * axis.direction[j])
    })
  })

  expect_nearest(given, floor, groups, nearest, spread(edit rng, size, 100.0))
}

// A slow model for a table whose rows are all trusted but the last. That row has to lie within an
// ellipsoid along the others' axes, and the nearest point of one can be found by bisection.
fn nearest_last_row(given: Rows, floor: F64) -> List<F64> {
  last = given.size - 1
  axes = Matrix(rows_by(last, (i, j) => given[i][j])).axes().filter(axis => axis.value > floor)
  parts = axes.map(axis => math.dot(axis.direction, given[last][..last]))
  var low = 0.0, high = 1e4
  for _ in 0..100 {
    middle = 0.5 * (low + high)
    reach = math.sum_of_pairs(axes, parts, (axis, along) => {
      (axis.value - floor) * (along / (axis.value - floor + middle)).powi(2)
    })

    if reach > 1.0 - floor { low = middle } else { high = middle }
  }

  List.filled_by(last, i => math.sum_of_pairs(axes, parts, (axis, along) => {
    axis.direction[i] * along * (axis.value - floor) / (axis.value - floor + high)
  }))
}

test "a row that's added to a trusted table goes where a slow model says" (
  seed: u32,
  size: SmallSize,
) {
  var rng = random.new(seed)
  groups: Groups = [List.filled_by(size, row => row)]
  given = random_table(edit rng, size + 1, groups, 0.1 + each(0.0, 1e-11, 1e-7, 1e-4, 0.011))
  var expected = copy given
  expected[size] = nearest_last_row(given, 0.1) + [1.0]
  expect_nearest(given, 0.1, groups, expected, spread(edit rng, size + 1, 100.0))
}
