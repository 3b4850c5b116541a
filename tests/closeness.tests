// Decimals keep every correlation within 0.1 of the unrounded answer's, or fail as too far. Where
// there's room, they stay far closer.

import random
import spd { Position, repair_correlations }
import ../support/rows { Rows, rows_by }
import ./samples { MediumSize, SmallSize, diagonal, in_mixed_units }
import ./tables {
  Groups, expect_promises, furthest, is_kept, largest_move, random_groups, random_table,
}

test "decimals may move a correlation by 0.1, and no further" {
  rows: Rows = [[1.0, 1.2], [1.2, 1.0]]
  expect repair_correlations(rows, 0.91, [], 0).rows() == diagonal([1.0, 1.0])
  expect repair_correlations(rows, 0.89, [], 0) fails :too_far(Position { row: 0, column: 1 })
  expect repair_correlations([[1.0, 0.05], [0.15, 1.0]], 0.1, [], 0).get(0, 1) == 0.0
  expect repair_correlations([[1.0, 0.05], [0.1500001, 1.0]], 0.1, [], 0) fails :too_far(_)
}

test "that limit is on the correlation, and not on the entry" {
  expect repair_correlations([[400.0, 720.0], [720.0, 900.0]], 0.104, [], 0).get(0, 1) == 537.0
}

// The nearest decimal is 1, which is close enough but breaks the floor.
test "if the next decimals are too far, it fails" {
  entry = each(1.2, -1.2)
  rows: Rows = [[1.0, entry], [entry, 1.0]]
  expect repair_correlations(rows, each(0.05, 0.1), [], 0) fails :too_far(Position {
    row: 0,
    column: 1,
  })
}

test "an entry whose own nearest number is too far is named before one that the search moved" {
  rows: Rows = [
    [1.0, 1.2, 0.0, 0.0],
    [1.2, 1.0, 0.0, 0.0],
    [0.0, 0.0, 1e-4, 4.5e-5],
    [0.0, 0.0, 4.5e-5, 1e-4],
  ]
  expect repair_correlations(rows, 0.05, [], 0) fails :too_far(Position { row: 2, column: 3 })
  expect repair_correlations(rows, 0.05, [[2, 3]], 0) fails :too_far(Position { row: 0, column: 1 })

  repaired = repair_correlations(rows, 0.05, [[2, 3]], 2)
  expect repaired.get(0, 1) == 0.95 and repaired.get(2, 3) == 4.5e-5
}

// The entry that joins rows 0 and 1 is nearest to 0.01, which would be a correlation of 1.25.
test "rows that are too small for the decimals are named, and more decimals do" {
  rows: Rows = [
    [0.008, 0.009, 0.0, 0.0],
    [0.009, 0.008, 0.0, 0.0],
    [0.0, 0.0, 1.0, 0.87],
    [0.0, 0.0, 0.87, 1.0],
  ]
  expect repair_correlations(rows, 0.1, [], 2) fails :too_far(Position { row: 0, column: 1 })

  repaired = repair_correlations(rows, 0.1, decimals: 3)
  expect repaired.get(0, 1) == 0.007 and repaired.get(2, 3) == 0.87
}

test "a variance that's too small for the decimals doesn't drag other correlations down" {
  rows: Rows = [[1.0, 0.99, 0.0094], [0.99, 1.0, 0.01], [0.0094, 0.01, 0.0001]]
  expect repair_correlations(rows, 0.01, [[0, 2]], 2) fails :too_far(_)

  repaired = repair_correlations(rows, 0.01, [[0, 2]], 4)
  expect repaired.get(0, 1) == 0.9743 and repaired.get(1, 2) == 0.0098
}

test "a lopsided table is held to its average, however slightly its sides differ" {
  lopsided: Rows = [[1e-4, 4.5e-5], [4.500000000000001e-5, 1e-4]]
  even: Rows = [[1e-4, 4.5e-5], [4.5e-5, 1e-4]]
  expect repair_correlations(lopsided, 1e-9, [], 3) fails :too_far(Position { row: 0, column: 1 })
  expect repair_correlations(lopsided, 1e-9, [], 6).rows() == even
  expect repair_correlations(even, 1e-9, [], 3).rows() == even
}

// Takes a table whose variances are 1.
fn expect_close_or_too_far(rows: Rows, floor: F64, groups: [List<Int>], decimals: Int) {
  move = largest_move(rows, floor, groups, decimals) catch :too_far(_) { return }
  expect move <= 0.1
}

const halves_of_30 = List.filled_by(2, half => List.filled_by(15, k => 15 * half + k))

test "decimals don't wipe out a table that's one entry from valid" {
  var rows = rows_by(30, (i, j) => {
    if i == j { 1.0 } else { (0.97 * F64(3 * (i - j)).cos()).round_to(2) }
  })

  expect rows[0][29] == 0.55
  rows[0][29] = 0.57
  rows[29][0] = 0.57
  expect_close_or_too_far(rows, 0.01, halves_of_30, 2)
  expect largest_move(rows, 0.01, halves_of_30, 3) <= 0.1
  expect largest_move(rows, 0.01, [], 2) <= 0.1
}

test "nor one that was repaired with 3 decimals, and then changed by one step" {
  waves = rows_by(30, (i, j) => F64(i - j).cos().round_to(3))
  var rows = repair_correlations(waves, 0.01, decimals: 3).rows()
  rows[0][29] = (rows[0][29] - 0.001).round_to(3)
  rows[29][0] = rows[0][29]
  expect_close_or_too_far(rows, 0.01, halves_of_30, 3)
}

// Thin groups, small variances and few decimals are what make it hard to stay close.
test "with decimals, every correlation is within 0.1 of the unrounded answer's, or it says so" (
  seed: u32,
  small: SmallSize,
  medium: MediumSize,
) {
  var rng = random.new(seed)
  size = if rng.chance(0.8) { small } else { medium }
  groups = random_groups(edit rng, size)
  correlations = random_table(edit rng, size, groups, each(0.01, 0.06))
  rows = in_mixed_units(edit rng, correlations, each(0.0, 3.0))
  repaired = repair_correlations(rows, 0.01, groups, rng.below(5)) catch :too_far(at) {
    expect 0 <= at.row < at.column < size and not is_kept(groups, at.row, at.column)
    return
  }

  unrounded = repair_correlations(rows, 0.01, groups)
  expect furthest(repaired.rows(), unrounded.rows(), :correlations) <= 0.1 + 1e-15
}

// Rounding every entry by up to half a step moves eigenvalues by about the root of the size, in
// steps, so that's about how far the entries have to go to make room. Groups can stall the search
// sooner, so they're allowed twice as much.
fn few_steps(size: Int, groups: Groups, decimals: Int) -> F64 {
  steps = (1.0 + F64(size).sqrt()) * if groups.is_empty() { 1.0 } else { 2.0 }
  steps / F64(10).powi(decimals)
}

test "decimals stay within a few steps of the unrounded answer" (
  seed: u32,
  small: SmallSize,
  medium: MediumSize,
) {
  var rng = random.new(seed)
  size = if rng.chance(0.5) { small } else { medium }
  floor = each(1e-9, 0.1)
  decimals = rng.between(2, 12)
  groups = each(random_groups(edit rng, size), [])
  rows = random_table(edit rng, size, groups, floor + 0.05)
  expect largest_move(rows, floor, groups, decimals) <= few_steps(size, groups, decimals)
}

// The first group only allows entries that are as 2 is to 3, and the second only those that add up
// to 0. Rounding each entry by itself seldom gives those for every other row at once.
test "decimals stay that close beside a group that touches the floor, if some fit it" (seed: u32) {
  var rng = random.new(seed)
  own = each<Rows>(
    [[4.0, 5.4], [5.4, 9.0]],
    [[1.0, -0.45, -0.45], [-0.45, 1.0, -0.45], [-0.45, -0.45, 1.0]],
  )
  free = random_table(edit rng, 10, [], 0.0)
  rows = rows_by(10, (i, j) => if max(i, j) < own.size { own[i][j] } else { free[i][j] })
  groups: Groups = [List.filled_by(own.size, row => row)]
  expect largest_move(rows, 0.1, groups, 2) <= few_steps(10, groups, 2)
}

// Each of these has less than one step of room above the floor, whatever the number of decimals.
// Rounding entry by entry then leaves little but zeros between them.
test "tables that were repaired with decimals can be joined, and stay close" {
  var rng = random.new(each(0..10))
  (decimals, allowed) = each((3, 0.1), (6, 0.005))
  groups: Groups = [[0, 1, 2, 3], [4, 5, 6, 7], [8, 9, 10, 11]]
  free = random_table(edit rng, 12, [], 0.0)
  parts = groups.map(group => {
    repair_correlations(rows_by(4, (i, j) => free[group[i]][group[j]]), 0.01, [], decimals)
  })

  rows =
    rows_by(12, (i, j) => if i / 4 == j / 4 { parts[i / 4].get(i % 4, j % 4) } else { free[i][j] })
  expect_promises(rows, 0.01, groups, decimals)
  expect largest_move(rows, 0.01, groups, decimals) <= allowed
}
