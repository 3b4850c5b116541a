// Holds `repair_correlations` to its promises on random tables, by exact arithmetic.

import math
import random { Rng }
import spd { Matrix, repair_correlations }
import ./exact
import ./samples { MediumSize, Rows, SmallSize, diagonal, in_mixed_units, margin, rows_by, spread }
import ./tables {
  Groups, expect_promises, floors_of, furthest, is_kept, largest_move, random_groups, random_table,
}

test "any table whose groups meet the floor is answered, and keeps them" (
  seed: u32,
  small: SmallSize,
  medium: MediumSize,
) {
  var rng = random.new(seed)
  size = if rng.chance(0.9) { small } else { medium }
  (floor, least) = each((1e-300, 1e-12), (1e-8, 1e-8), (0.1, 0.1), (0.1, 0.2), (0.99999, 0.99999))
  groups = random_groups(edit rng, size)
  correlations = random_table(edit rng, size, groups, least)
  expect_promises(in_mixed_units(edit rng, correlations, 100.0), floor, groups)
}

test "a repaired table can be trusted when a variable is added" (seed: u32, size: SmallSize) {
  var rng = random.new(seed)
  floor = each(1e-300, 1e-12, 1e-4, 0.5, 1.0)
  correlations = random_table(edit rng, size + 1, [], 0.0)
  rows = in_mixed_units(edit rng, correlations, 100.0)
  first = repair_correlations(rows_by(size, (i, j) => rows[i][j]), floor)
  added = rows_by(size + 1, (i, j) => if max(i, j) < size { first.get(i, j) } else { rows[i][j] })
  expect_promises(added, floor, [List.filled_by(size, row => row)])
}

// Rounding may excuse a millionth of this floor, which is a hundredth of an entry's last digit.
test "groups that exactly touch a tiny floor are kept" (seed: u32) {
  var rng = random.new(seed)
  (count, width) = each((2, 2), (2, 3), (5, 2))
  floor = F64(1).ldexp(-40)
  groups = List.filled_by(count, place => List.filled_by(width, k => place * width + k))
  free = random_table(edit rng, count * width, [], 0.0)
  rows = rows_by(free.size, (i, j) => {
    if i != j and is_kept(groups, i, j) { 1.0 - floor } else { free[i][j] }
  })

  expect_promises(rows, floor, groups)
}

test "a table is untouched if it meets the floor, and its group is refused if it's under" (
  seed: u32,
  size: SmallSize,
) {
  var rng = random.new(seed)
  all = List.filled_by(size, row => row)
  least = F64(1e-13).pow(rng.float())
  correlations = random_table(edit rng, size, [all], least)
  rows = in_mixed_units(edit rng, correlations, 100.0)
  floor = min(1.0, least * (1.0 + F64(1e-12).pow(rng.float()) * each(1.0, -0.5)))

  if exact.exceeds(rows, floors_of(rows, floor)) {
    expect repair_correlations(rows, floor, each<Groups>([], [all])) == Matrix(rows)
  } else if not exact.exceeds(rows, floors_of(rows, floor * (1.0 - 1.000001e-6)))
      or not exact.exceeds_when_lifted(rows, floors_of(rows, floor), 1.25 * margin(size)) {
    expect repair_correlations(rows, floor, [all]) fails :unkeepable_group(0)
    expect_promises(rows, floor, [])
  }
}

// Prints the entries that aren't kept, and types them back in.
fn retyped(rows: Rows, groups: Groups, decimals: Int) -> Rows {
  rows_by(rows.size, (i, j) => {
    if is_kept(groups, i, j) { return rows[i][j] }
    typed = rows[i][j].to_fixed(decimals).to_float() else panic("it's a number")
    if typed == 0.0 { 0.0 } else { typed }
  })
}

// These tell 0 from -0.
fn bits_of(rows: Rows) -> List<u64> { rows.flat_map(row => row.map(entry => entry.bits())) }

type Decimals = Int where 0 <= it <= 12

test "with decimals, any such table gets the nearest ones if they meet the floor and are close" (
  seed: u32,
  small: SmallSize,
  medium: MediumSize,
  decimals: Decimals,
) {
  var rng = random.new(seed)
  size = if rng.chance(0.9) { small } else { medium }
  (floor, least) = each((1e-300, 1e-12), (1e-8, 1e-8), (0.1, 0.1), (0.1, 0.2), (0.99999, 0.99999))
  groups = random_groups(edit rng, size)
  correlations = random_table(edit rng, size, groups, least)
  rows = in_mixed_units(edit rng, correlations, [0.0, 2.0, 10.0, 100.0][rng.below(4)])
  unrounded = repair_correlations(rows, floor, groups).rows()
  nearest = retyped(unrounded, groups, decimals)
  is_fitting = exact.exceeds(nearest, floors_of(rows, max(floor, 2.0 * margin(size))))
  repaired = repair_correlations(rows, floor, groups, decimals).rows() catch :too_far(_) {
    expect unrounded != rows
      and not (is_fitting and furthest(nearest, unrounded, :correlations) <= 0.1)
    return
  }

  expect_promises(rows, floor, groups, decimals)
  if unrounded == rows {
    expect repaired == rows
    return
  }

  expect bits_of(repaired) == bits_of(retyped(repaired, groups, decimals))
  if is_fitting { expect repaired == nearest }
}

// Thin groups, small variances and few decimals are what make it hard to stay close.
test "with decimals, every correlation is within 0.1 of the unrounded answer's, or it says so" (
  seed: u32,
  small: SmallSize,
  medium: MediumSize,
) {
  var rng = random.new(seed)
  size = if rng.chance(0.8) { small } else { medium }
  groups = random_groups(edit rng, size)
  correlations = random_table(edit rng, size, groups, each(0.01, 0.06))
  rows = in_mixed_units(edit rng, correlations, each(0.0, 3.0))
  repaired = repair_correlations(rows, 0.01, groups, rng.below(5)) catch :too_far(at) {
    expect 0 <= at.row < at.column < size and not is_kept(groups, at.row, at.column)
    return
  }

  unrounded = repair_correlations(rows, 0.01, groups)
  expect furthest(repaired.rows(), unrounded.rows(), :correlations) <= 0.1 + 1e-15
}

// Rounding every entry by up to half a step moves eigenvalues by about the root of the size, in
// steps, so that's about how far the entries have to go to make room. Groups can stall the search
// sooner, so they're allowed twice as much.
fn few_steps(size: Int, groups: Groups, decimals: Int) -> F64 {
  steps = (1.0 + F64(size).sqrt()) * if groups.is_empty() { 1.0 } else { 2.0 }
  steps / F64(10).powi(decimals)
}

test "decimals stay within a few steps of the unrounded answer" (
  seed: u32,
  small: SmallSize,
  medium: MediumSize,
) {
  var rng = random.new(seed)
  size = if rng.chance(0.5) { small } else { medium }
  floor = each(1e-9, 0.1)
  decimals = rng.between(2, 12)
  groups = each(random_groups(edit rng, size), [])
  rows = random_table(edit rng, size, groups, floor + 0.05)
  expect largest_move(rows, floor, groups, decimals) <= few_steps(size, groups, decimals)
}

// The first group only allows entries that are as 2 is to 3, and the second only those that add up
// to 0. Rounding each entry by itself seldom gives those for every other row at once.
test "decimals stay that close beside a group that touches the floor, if some fit it" (seed: u32) {
  var rng = random.new(seed)
  own = each<Rows>(
    [[4.0, 5.4], [5.4, 9.0]],
    [[1.0, -0.45, -0.45], [-0.45, 1.0, -0.45], [-0.45, -0.45, 1.0]],
  )
  free = random_table(edit rng, 10, [], 0.0)
  rows = rows_by(10, (i, j) => if max(i, j) < own.size { own[i][j] } else { free[i][j] })
  groups: Groups = [List.filled_by(own.size, row => row)]
  expect largest_move(rows, 0.1, groups, 2) <= few_steps(10, groups, 2)
}

// Each of these has less than one step of room above the floor, whatever the number of decimals.
// Rounding entry by entry then leaves little but zeros between them.
test "tables that were repaired with decimals can be joined, and stay close" {
  var rng = random.new(each(0..10))
  (decimals, allowed) = each((3, 0.1), (6, 0.005))
  groups: Groups = [[0, 1, 2, 3], [4, 5, 6, 7], [8, 9, 10, 11]]
  free = random_table(edit rng, 12, [], 0.0)
  parts = groups.map(group => {
    repair_correlations(rows_by(4, (i, j) => free[group[i]][group[j]]), 0.01, [], decimals)
  })

  rows =
    rows_by(12, (i, j) => if i / 4 == j / 4 { parts[i / 4].get(i % 4, j % 4) } else { free[i][j] })
  expect_promises(rows, 0.01, groups, decimals)
  expect largest_move(rows, 0.01, groups, decimals) <= allowed
}

// The accuracy that's promised for these groups.
fn tolerance(correlations: Rows, floor: F64, groups: Groups) -> F64 {
  is_thin = groups.any(group => {
    own = rows_by(group.size, (i, j) => correlations[group[i]][group[j]])
    group.size > 1 and not exact.exceeds(own, floors_of(own, floor + 0.01))
  })

  if is_thin { 1e-3 } else { 1e-6 }
}

fn expect_nearest(correlations: Rows, floor: F64, groups: Groups, expected: Rows, units: [F64]) {
  rows = rows_by(units.size, (i, j) => correlations[i][j] * (units[i] * units[j]))
  repaired = repair_correlations(rows, floor, groups)
  allowed = tolerance(correlations, floor, groups)
  for i in 0..units.size {
    for j in 0..i {
      expect (repaired.get(i, j) / units[i] / units[j]).is_near(expected[i][j], allowed)
    }
  }
}

// Take a table that touches the floor in some directions, and push it further down in just those.
// It's then the nearest valid one to the result, whichever of its entries are put back and kept.
test "the nearest table is found, where it was chosen first" (
  seed: u32,
  small: SmallSize,
  medium: MediumSize,
) {
  var rng = random.new(seed)
  size = if rng.chance(0.8) { small } else { medium }
  floor = each(1e-7, 0.3, 0.9999)
  groups = random_groups(edit rng, size)
  nearest = random_table(edit rng, size, [List.filled_by(size, row => row)], floor)
  touching = Matrix(nearest).axes().filter(axis => axis.value < floor + 1e-13)
  pushes = touching.map(_ => F64(1e-4).pow(rng.float()))
  given = rows_by(size, (i, j) => {
    if is_kept(groups, i, j) { return nearest[i][j] }
    nearest[i][j] - math.sum_of_pairs(touching, pushes, (axis, push) => {
      push * (axis.direction[i] * axis.direction[j])
    })
  })

  expect_nearest(given, floor, groups, nearest, spread(edit rng, size, 100.0))
}

// A slow model for a table whose rows are all trusted but the last. That row has to lie within an
// ellipsoid along the others' axes, and the nearest point of one can be found by bisection.
fn nearest_last_row(given: Rows, floor: F64) -> List<F64> {
  last = given.size - 1
  axes = Matrix(rows_by(last, (i, j) => given[i][j])).axes().filter(axis => axis.value > floor)
  parts = axes.map(axis => math.dot(axis.direction, given[last][..last]))
  var low = 0.0, high = 1e4
  for _ in 0..100 {
    middle = 0.5 * (low + high)
    reach = math.sum_of_pairs(axes, parts, (axis, along) => {
      (axis.value - floor) * (along / (axis.value - floor + middle)).powi(2)
    })

    if reach > 1.0 - floor { low = middle } else { high = middle }
  }

  List.filled_by(last, i => math.sum_of_pairs(axes, parts, (axis, along) => {
    axis.direction[i] * along * (axis.value - floor) / (axis.value - floor + high)
  }))
}

test "a row that's added to a trusted table goes where a slow model says" (
  seed: u32,
  size: SmallSize,
) {
  var rng = random.new(seed)
  groups: Groups = [List.filled_by(size, row => row)]
  given = random_table(edit rng, size + 1, groups, 0.1 + each(0.0, 1e-11, 1e-7, 1e-4, 0.011))
  var expected = copy given
  expected[size] = nearest_last_row(given, 0.1) + [1.0]
  expect_nearest(given, 0.1, groups, expected, spread(edit rng, size + 1, 100.0))
}
