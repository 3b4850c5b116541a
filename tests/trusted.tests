// `repair_correlations` keeps each trusted group exactly, or names one that it can't keep.

import random
import spd { repair_correlations }
import ../support/rows { Rows, rows_by }
import ./samples { MediumSize, SmallSize, diagonal, in_mixed_units }
import ./tables {
  expect_promises, four, higham, is_kept, random_groups, random_table, three, two_pairs,
}

test "trusted groups are kept, and an empty one has no effect" {
  repaired = repair_correlations(four, 0.05, [[0, 2], [3, 1]])
  expect repaired.get(0, 2) == 0.8 and repaired.get(1, 3) == 0.6
  expect repaired.get(0, 1).is_near(0.5372537, 1e-6)
  expect repaired.get(0, 3).is_near(0.0791752, 1e-6)
  expect repaired.get(1, 2).is_near(0.4042859, 1e-6)
  expect repaired.get(2, 3).is_near(0.3819329, 1e-6)
  expect repair_correlations(four, 0.05, [[], [1, 3], [], [2, 0]]) == repaired
}

test "a group that only touches the floor is kept" {
  repaired = repair_correlations(three, 0.1, [[0, 1]])
  expect repaired.get(0, 1) == 0.9
  expect repaired.get(0, 2).is_near(0.6, 1e-3) and repaired.get(1, 2).is_near(0.6, 1e-3)
}

test "a group that breaks the floor is named by its place in the list" {
  expect repair_correlations(three, 0.2, [[2], [0, 1]]) fails :unkeepable_group(1)
  expect repair_correlations(three, 0.2, [[], [], [1, 0], [2]]) fails :unkeepable_group(2)
  expect repair_correlations(three, 0.2, [[0, 1, 2]]) fails :unkeepable_group(0)
}

test "the first group that breaks the floor is named, even if a later one is thinner" {
  expect repair_correlations(two_pairs, 0.1, [[0, 1], [2, 3]]) fails :unkeepable_group(0)
  expect repair_correlations(two_pairs, 0.03, [[0, 1], [2, 3]]) fails :unkeepable_group(1)
}

test "a group that breaks the floor is refused with decimals too" {
  expect repair_correlations(higham, 0.1, [[0], [1, 2]], 2) fails :unkeepable_group(1)
}

test "a group is too thin if it would fail the positivity check at the full size" {
  thin = 1.0 - 1e-13
  table_of_3 = rows_by(3, (i, j) => if i == j { 1.0 } else if i + j == 1 { thin } else { 2.0 })
  table_of_40 = rows_by(40, (i, j) => if i == j { 1.0 } else if i + j == 1 { thin } else { 2.0 })
  expect repair_correlations(table_of_3, 1e-300, [[0, 1]]).get(0, 1) == thin
  expect repair_correlations(table_of_40, 1e-300, [[2], [0, 1]]) fails :unkeepable_group(1)
}

test "groups that leave no room for floats are only blamed if no decimals are given" {
  rows: Rows = [
    [6.0, 7.348469228342186, 0.0, 0.0, 9.0, 2.0],
    [7.348469228342186, 9.0, -5.0, -7.0, 10.0, -9.0],
    [0.0, -5.0, 7.0, 5.29150262212389, 3.0, -8.0],
    [0.0, -7.0, 5.29150262212389, 4.0, 3.0, -6.0],
    [9.0, 10.0, 3.0, 3.0, 7.0, 5.29150262212389],
    [2.0, -9.0, -8.0, -6.0, 5.29150262212389, 4.0],
  ]
  groups: List<List<Int>> = [[0, 1], [2, 3], [4, 5]]
  expect repair_correlations(rows, 1e-12, groups) fails :unkeepable_group(2)

  // It's luck that close ones fit with 11 decimals. With any other number, only zeros are found.
  repaired = repair_correlations(rows, 1e-12, groups, 11)
  for i in 0..6 by 2 { expect repaired.get(i, i + 1) == rows[i][i + 1] }
  decimals = each(0..=12)
  if decimals != 11 {
    expect repair_correlations(rows, 1e-12, groups, decimals) fails :too_far(_)
  }
}

test "a bad row number is named, even if the table needs no repair" {
  rows = each(three, diagonal([1.0, 1.0, 1.0]))
  expect repair_correlations(rows, 0.1, [[0, 1], [1, 2]]) fails :repeated_row(1)
  expect repair_correlations(rows, 0.1, [[2, 2]]) fails :repeated_row(2)
  expect repair_correlations(rows, 0.1, [[0, 3]]) fails :no_such_row(3)
  expect repair_correlations(rows, 0.1, [[-1]]) fails :no_such_row(-1)
}

test "any table whose groups meet the floor is answered, and keeps them" (
  seed: u32,
  small: SmallSize,
  medium: MediumSize,
) {
  var rng = random.new(seed)
  size = if rng.chance(0.9) { small } else { medium }
  (floor, least) = each((1e-300, 1e-12), (1e-8, 1e-8), (0.1, 0.1), (0.1, 0.2), (0.99999, 0.99999))
  groups = random_groups(edit rng, size)
  correlations = random_table(edit rng, size, groups, least)
  expect_promises(in_mixed_units(edit rng, correlations, 100.0), floor, groups)
}

test "a repaired table can be trusted when a variable is added" (seed: u32, size: SmallSize) {
  var rng = random.new(seed)
  floor = each(1e-300, 1e-12, 1e-4, 0.5, 1.0)
  correlations = random_table(edit rng, size + 1, [], 0.0)
  rows = in_mixed_units(edit rng, correlations, 100.0)
  first = repair_correlations(rows_by(size, (i, j) => rows[i][j]), floor)
  added = rows_by(size + 1, (i, j) => if max(i, j) < size { first.get(i, j) } else { rows[i][j] })
  expect_promises(added, floor, [List.filled_by(size, row => row)])
}

// Rounding may excuse a millionth of this floor, which is a hundredth of an entry's last digit.
test "groups that exactly touch a tiny floor are kept" (seed: u32) {
  var rng = random.new(seed)
  (count, width) = each((2, 2), (2, 3), (5, 2))
  floor = F64(1).ldexp(-40)
  groups = List.filled_by(count, place => List.filled_by(width, k => place * width + k))
  free = random_table(edit rng, count * width, [], 0.0)
  rows = rows_by(free.size, (i, j) => {
    if i != j and is_kept(groups, i, j) { 1.0 - floor } else { free[i][j] }
  })

  expect_promises(rows, floor, groups)
}
