// Which entries a number of decimals rounds, and to what. How far they move is in closeness.tests.

import random
import spd { repair_correlations }
import ../support/rows { Rows, rows_by }
import ./exact
import ./samples { MediumSize, SmallSize, diagonal, in_mixed_units, margin }
import ./tables {
  Groups, expect_promises, floors_of, four, furthest, higham, is_kept, random_groups, random_table,
}

test "the answer is taken to the nearest decimals" {
  repaired = repair_correlations(higham, 1e-9, decimals: 2)
  expect repaired.rows() == [[1.0, 0.76, 0.16], [0.76, 1.0, 0.76], [0.16, 0.76, 1.0]]
  expect repair_correlations(higham, 1e-9).get(0, 1).is_near(0.7606898, 1e-6)
}

test "the decimals are in each entry's own units" {
  small: Rows = [[4.0, 12.5], [11.5, 9.0]]
  expect repair_correlations(small, 0.13, decimals: 1).rows() == [[4.0, 5.2], [5.2, 9.0]]
  expect repair_correlations(small, 0.13, decimals: 0).rows() == [[4.0, 5.0], [5.0, 9.0]]

  large = repair_correlations([[400.0, -700.0], [-700.0, 900.0]], 0.0123, decimals: 1)
  expect large.rows() == [[400.0, -592.6], [-592.6, 900.0]]
}

test "decimals go with trusted groups" {
  expect repair_correlations(four, 0.1, [[0, 2], [3, 1]], 2).rows() == [
    [1.0, 0.51, 0.8, 0.11],
    [0.51, 1.0, 0.43, 0.6],
    [0.8, 0.43, 1.0, 0.35],
    [0.11, 0.6, 0.35, 1.0],
  ]
}

test "a zero is never -0" {
  rows: Rows = [[1.0, 1.2, -0.002], [1.2, 1.0, -0.002], [-0.002, -0.002, 1.0]]
  repaired = repair_correlations(rows, 0.107, decimals: 2).rows()
  expect repaired == [[1.0, 0.89, 0.0], [0.89, 1.0, 0.0], [0.0, 0.0, 1.0]]
  expect repaired.all(row => row.all(entry => entry.bits() != F64(-0.0).bits()))
}

test "a floor of 1 leaves only zeros, and a single row as it is" {
  expect repair_correlations([[7.123]], 1.0, [], 0).rows() == [[7.123]]

  rows: Rows = [[4.0, -3.0], [-3.0, 9.0]]
  repaired = repair_correlations(rows, 1.0, [], 2)
  expect repaired.rows() == diagonal([4.0, 9.0])
  expect repaired.get(0, 1).bits() == 0 and repaired.get(1, 0).bits() == 0
  expect repair_correlations(rows, 1.0, [[0, 1]], 2) fails :unkeepable_group(0)
}

test "a table that needs no repair is untouched, even if it has more decimals" {
  rows: Rows = [[1.0, 0.25], [0.25, 1.0]]
  expect repair_correlations(rows, 0.1, decimals: each(0, 1, 2, 12)).rows() == rows
}

test "a lopsided table needs repair, even if its average meets the floor" {
  rows: Rows = [[1.0, 0.1], [0.2, 1.0]]
  expect repair_correlations(rows, 0.1, decimals: 2).get(0, 1) == 0.15
  expect repair_correlations(rows, 0.1, [[0, 1]], 2).get(0, 1) == 0.15000000000000002
  expect repair_correlations(rows, 0.1).get(0, 1) == 0.15000000000000002
}

test "a 0 that mirrors a -0 doesn't make a table lopsided" {
  rows: Rows = [[1.0, 0.123, 0.0], [0.123, 1.0, 0.0], [-0.0, 0.0, 1.0]]
  expect rows[2][0].bits() != rows[0][2].bits()
  expect repair_correlations(rows, 0.1, decimals: 1).get(0, 1) == 0.123
}

test "variances and trusted entries keep all their digits" {
  rows: Rows = [[1.0625, 0.123456, 2.0], [0.123456, 1.0, 0.0], [2.0, 0.0, 0.999]]
  repaired = repair_correlations(rows, 0.1, [[0, 1]], 1)
  expect repaired.rows() == [[1.0625, 0.123456, 0.9], [0.123456, 1.0, 0.1], [0.9, 0.1, 0.999]]
}

test "if the nearest decimals would break the floor, the next ones are taken" {
  (floor, decimals, entry) =
    each((1e-9, 2, 0.99), (0.104, 2, 0.89), (1e-300, 3, 0.999), (0.14, 1, 0.8))
  sign = each(1.0, -1.0)
  rows: Rows = [[1.0, 1.2 * sign], [1.2 * sign, 1.0]]
  expect repair_correlations(rows, floor, [], decimals).get(0, 1) == entry * sign
}

test "decimals that only touch the floor are taken" {
  expect repair_correlations([[1.0, 1.2], [1.2, 1.0]], 0.1, decimals: 2).get(0, 1) == 0.9
}

test "bad decimals are refused, even if the table needs no repair" {
  rows = each<Rows>([[1.0, 0.25], [0.25, 1.0]], higham)
  decimals = each(-1, 13, Int.min_value(), Int.max_value())
  expect repair_correlations(rows, 0.1, [], decimals) fails :bad_decimals
}

// Prints the entries that aren't kept, and types them back in.
fn retyped(rows: Rows, groups: Groups, decimals: Int) -> Rows {
  rows_by(rows.size, (i, j) => {
    if is_kept(groups, i, j) { return rows[i][j] }
    typed = rows[i][j].to_fixed(decimals).to_float() else panic("it's a number")
    if typed == 0.0 { 0.0 } else { typed }
  })
}

// These tell 0 from -0.
fn bits_of(rows: Rows) -> List<u64> { rows.flat_map(row => row.map(entry => entry.bits())) }

type Decimals = Int where 0 <= it <= 12

test "any table gets the nearest decimals, if they meet the floor and are close" (
  seed: u32,
  small: SmallSize,
  medium: MediumSize,
  decimals: Decimals,
) {
  var rng = random.new(seed)
  size = if rng.chance(0.9) { small } else { medium }
  (floor, least) = each((1e-300, 1e-12), (1e-8, 1e-8), (0.1, 0.1), (0.1, 0.2), (0.99999, 0.99999))
  groups = random_groups(edit rng, size)
  correlations = random_table(edit rng, size, groups, least)
  rows = in_mixed_units(edit rng, correlations, [0.0, 2.0, 10.0, 100.0][rng.below(4)])
  unrounded = repair_correlations(rows, floor, groups).rows()
  nearest = retyped(unrounded, groups, decimals)
  is_fitting = exact.exceeds(nearest, floors_of(rows, max(floor, 2.0 * margin(size))))
  repaired = repair_correlations(rows, floor, groups, decimals).rows() catch :too_far(_) {
    expect unrounded != rows
      and not (is_fitting and furthest(nearest, unrounded, :correlations) <= 0.1)
    return
  }

  expect_promises(rows, floor, groups, decimals)
  if unrounded == rows {
    expect repaired == rows
    return
  }

  expect bits_of(repaired) == bits_of(retyped(repaired, groups, decimals))
  if is_fitting { expect repaired == nearest }
}
