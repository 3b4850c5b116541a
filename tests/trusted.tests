// Holds `repair_correlations` to its promises on random tables, by exact arithmetic.

import math
import random { Rng }
import spd { Matrix, repair_correlations }
import ./exact
import ./samples { MediumSize, Rows, SmallSize, diagonal, in_mixed_units, margin, rows_by }

type Groups = List<List<Int>>

// Deals the rows out in a random order. Some groups may be empty, and some rows in none.
fn random_groups(edit rng: Rng, size: Int) -> Groups {
  var order = List.filled_by(size, row => row)
  rng.shuffle(edit order)
  var groups = List.filled_by(rng.below(4), _ => List<Int>())
  for row in order {
    place = rng.below(groups.size + 1)
    if place < groups.size { groups[place].push(row) }
  }

  groups
}

fn is_kept(groups: Groups, i: Int, j: Int) -> Bool {
  i == j or groups.any(group => group.has(i) and group.has(j))
}

// Correlations from -2 to 2, except that no group has an eigenvalue below `least`. One that has
// more rows than there are samples has that very eigenvalue, apart from rounding.
fn random_table(edit rng: Rng, size: Int, groups: Groups, least: F64) -> Rows {
  count = rng.between(1, size)
  samples = List.filled_by(size, _ => List.filled_by(count, _ => rng.normal()))
  lengths = samples.map(sample => math.dot(sample, sample).sqrt())
  draws = rows_by(size, (_, _) => 4.0 * rng.float() - 2.0)
  rows_by(size, (i, j) => {
    if i == j { return 1.0 }
    if not is_kept(groups, i, j) { return draws[max(i, j)][min(i, j)] }
    (1.0 - least) * math.dot(samples[i], samples[j]) / (lengths[i] * lengths[j])
  })
}

// The correlations exceed a floor just if the rows exceed this.
fn floors_of(rows: Rows, floor: F64) -> Rows {
  diagonal(List.filled_by(rows.size, i => floor * rows[i][i]))
}

fn expect_promises(rows: Rows, floor: F64, groups: Groups) {
  repaired = repair_correlations(rows, floor, groups).rows()
  expect repaired == rows_by(rows.size, (i, j) => {
    if is_kept(groups, i, j) { rows[i][j] } else { repaired[j][i] }
  })

  expect exact.exceeds(repaired, floors_of(rows, floor * (1.0 - 1.000001e-6)))
  expect exact.exceeds_when_lifted(repaired, floors_of(rows, floor), 1.25 * margin(rows.size))
  expect repair_correlations(repaired, floor, groups).rows() == repaired
}

test "any table whose groups meet the floor is answered, and keeps them" (
  seed: u32,
  small: SmallSize,
  medium: MediumSize,
) {
  var rng = random.new(seed)
  size = if rng.chance(0.9) { small } else { medium }
  (floor, least) = each((1e-300, 1e-12), (1e-8, 1e-8), (0.1, 0.1), (0.1, 0.2), (0.99999, 0.99999))
  groups = random_groups(edit rng, size)
  correlations = random_table(edit rng, size, groups, least)
  expect_promises(in_mixed_units(edit rng, correlations, 100.0), floor, groups)
}

test "a repaired table can be trusted when a variable is added" (seed: u32, size: SmallSize) {
  var rng = random.new(seed)
  floor = each(1e-300, 1e-12, 1e-4, 0.5, 1.0)
  correlations = random_table(edit rng, size + 1, [], 0.0)
  rows = in_mixed_units(edit rng, correlations, 100.0)
  first = repair_correlations(rows_by(size, (i, j) => rows[i][j]), floor)
  added = rows_by(size + 1, (i, j) => if max(i, j) < size { first.get(i, j) } else { rows[i][j] })
  expect_promises(added, floor, [List.filled_by(size, row => row)])
}

// Rounding may excuse a millionth of this floor, which is a hundredth of an entry's last digit.
test "groups that exactly touch a tiny floor are kept" (seed: u32) {
  var rng = random.new(seed)
  (count, width) = each((2, 2), (2, 3), (5, 2))
  floor = F64(1).ldexp(-40)
  groups = List.filled_by(count, place => List.filled_by(width, k => place * width + k))
  free = random_table(edit rng, count * width, [], 0.0)
  rows = rows_by(free.size, (i, j) => {
    if i != j and is_kept(groups, i, j) { 1.0 - floor } else { free[i][j] }
  })

  expect_promises(rows, floor, groups)
}

test "a table is untouched if it meets the floor, and its group is refused if it's under" (
  seed: u32,
  size: SmallSize,
) {
  var rng = random.new(seed)
  all = List.filled_by(size, row => row)
  least = F64(1e-13).pow(rng.float())
  correlations = random_table(edit rng, size, [all], least)
  rows = in_mixed_units(edit rng, correlations, 100.0)
  floor = min(1.0, least * (1.0 + F64(1e-12).pow(rng.float()) * each(1.0, -0.5)))

  if exact.exceeds(rows, floors_of(rows, floor)) {
    expect repair_correlations(rows, floor, each<Groups>([], [all])) == Matrix(rows)
  } else if not exact.exceeds(rows, floors_of(rows, floor * (1.0 - 1.000001e-6)))
      or not exact.exceeds_when_lifted(rows, floors_of(rows, floor), 1.25 * margin(size)) {
    expect repair_correlations(rows, floor, [all]) fails :unkeepable_group(0)
    expect_promises(rows, floor, [])
  }
}
