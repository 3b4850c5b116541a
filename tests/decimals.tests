// The cases that were asked for with a number of decimals, and those where another rule outranks
// it.

import spd { Position, Problem, repair_correlations }
import ./samples { Rows, diagonal, rows_by }
import ./tables { four, higham, largest_move }

test "the answer is taken to the nearest decimals" {
  repaired = repair_correlations(higham, 1e-9, decimals: 2)
  expect repaired.rows() == [[1.0, 0.76, 0.16], [0.76, 1.0, 0.76], [0.16, 0.76, 1.0]]
  expect repair_correlations(higham, 1e-9).get(0, 1).is_near(0.7606898, 1e-6)
}

test "the decimals are in each entry's own units" {
  small: Rows = [[4.0, 12.5], [11.5, 9.0]]
  expect repair_correlations(small, 0.13, decimals: 1).rows() == [[4.0, 5.2], [5.2, 9.0]]
  expect repair_correlations(small, 0.13, decimals: 0).rows() == [[4.0, 5.0], [5.0, 9.0]]

  large = repair_correlations([[400.0, -700.0], [-700.0, 900.0]], 0.0123, decimals: 1)
  expect large.rows() == [[400.0, -592.6], [-592.6, 900.0]]
}

test "decimals go with trusted groups" {
  expect repair_correlations(four, 0.1, [[0, 2], [3, 1]], 2).rows() == [
    [1.0, 0.51, 0.8, 0.11],
    [0.51, 1.0, 0.43, 0.6],
    [0.8, 0.43, 1.0, 0.35],
    [0.11, 0.6, 0.35, 1.0],
  ]
}

test "with no decimals, the answer has all the digits that it had before" {
  expect repair_correlations(four, 0.05, [[0, 2], [3, 1]]).get(0, 1) == 0.5372536921245428
}

test "a zero is never -0" {
  rows: Rows = [[1.0, 1.2, -0.002], [1.2, 1.0, -0.002], [-0.002, -0.002, 1.0]]
  repaired = repair_correlations(rows, 0.107, decimals: 2).rows()
  expect repaired == [[1.0, 0.89, 0.0], [0.89, 1.0, 0.0], [0.0, 0.0, 1.0]]
  expect repaired.all(row => row.all(entry => entry.bits() != F64(-0.0).bits()))
}

test "a table that needs no repair is untouched, even if it has more decimals" {
  rows: Rows = [[1.0, 0.25], [0.25, 1.0]]
  expect repair_correlations(rows, 0.1, decimals: each(0, 1, 2, 12)).rows() == rows
}

test "a lopsided table needs repair, even if its average meets the floor" {
  rows: Rows = [[1.0, 0.1], [0.2, 1.0]]
  expect repair_correlations(rows, 0.1, decimals: 2).get(0, 1) == 0.15
  expect repair_correlations(rows, 0.1, [[0, 1]], 2).get(0, 1) == 0.15000000000000002
  expect repair_correlations(rows, 0.1).get(0, 1) == 0.15000000000000002
}

test "variances and trusted entries keep all their digits" {
  rows: Rows = [[1.0625, 0.123456, 2.0], [0.123456, 1.0, 0.0], [2.0, 0.0, 0.999]]
  repaired = repair_correlations(rows, 0.1, [[0, 1]], 1)
  expect repaired.rows() == [[1.0625, 0.123456, 0.9], [0.123456, 1.0, 0.1], [0.9, 0.1, 0.999]]
}

test "if the nearest decimals would break the floor, the next ones are taken" {
  (floor, decimals, entry) =
    each((1e-9, 2, 0.99), (0.104, 2, 0.89), (1e-300, 3, 0.999), (0.14, 1, 0.8))
  sign = each(1.0, -1.0)
  rows: Rows = [[1.0, 1.2 * sign], [1.2 * sign, 1.0]]
  expect repair_correlations(rows, floor, [], decimals).get(0, 1) == entry * sign
}

// The nearest decimal is 1, which is close enough but breaks the floor.
test "if the next decimals are too far, it fails" {
  entry = each(1.2, -1.2)
  rows: Rows = [[1.0, entry], [entry, 1.0]]
  expect repair_correlations(rows, each(0.05, 0.1), [], 0) fails :too_far(Position {
    row: 0,
    column: 1,
  })
}

// The entry that joins rows 0 and 1 is nearest to 0.01, which would be a correlation of 1.25.
test "rows that are too small for the decimals are named, and more decimals do" {
  rows: Rows = [
    [0.008, 0.009, 0.0, 0.0],
    [0.009, 0.008, 0.0, 0.0],
    [0.0, 0.0, 1.0, 0.87],
    [0.0, 0.0, 0.87, 1.0],
  ]
  expect repair_correlations(rows, 0.1, [], 2) fails :too_far(Position { row: 0, column: 1 })

  repaired = repair_correlations(rows, 0.1, decimals: 3)
  expect repaired.get(0, 1) == 0.007 and repaired.get(2, 3) == 0.87
}

test "decimals that only touch the floor are taken" {
  expect repair_correlations([[1.0, 1.2], [1.2, 1.0]], 0.1, decimals: 2).get(0, 1) == 0.9
}

test "groups that leave no room for floats are only blamed if no decimals are given" {
  rows: Rows = [
    [6.0, 7.348469228342186, 0.0, 0.0, 9.0, 2.0],
    [7.348469228342186, 9.0, -5.0, -7.0, 10.0, -9.0],
    [0.0, -5.0, 7.0, 5.29150262212389, 3.0, -8.0],
    [0.0, -7.0, 5.29150262212389, 4.0, 3.0, -6.0],
    [9.0, 10.0, 3.0, 3.0, 7.0, 5.29150262212389],
    [2.0, -9.0, -8.0, -6.0, 5.29150262212389, 4.0],
  ]
  groups: List<List<Int>> = [[0, 1], [2, 3], [4, 5]]
  expect repair_correlations(rows, 1e-12, groups) fails :unkeepable_group(2)

  // It's luck that close ones fit with 11 decimals. With any other number, only zeros are found.
  repaired = repair_correlations(rows, 1e-12, groups, 11)
  for i in 0..6 by 2 { expect repaired.get(i, i + 1) == rows[i][i + 1] }
  decimals = each(0..=12)
  if decimals != 11 {
    expect repair_correlations(rows, 1e-12, groups, decimals) fails :too_far(_)
  }
}

test "a group that breaks the floor is still refused" {
  expect repair_correlations(higham, 0.1, [[0], [1, 2]], 2) fails :unkeepable_group(1)
}

test "bad decimals are refused, even if the table needs no repair" {
  rows = each<Rows>([[1.0, 0.25], [0.25, 1.0]], higham)
  decimals = each(-1, 13, Int.min_value(), Int.max_value())
  expect repair_correlations(rows, 0.1, [], decimals) fails :bad_decimals
  expect "{Problem.bad_decimals}" == "a number of decimals must be from 0 to 12"
}

test "bad decimals are reported after the floor, and before the rows" {
  rows = each<Rows>(diagonal([1.0, 0.0]), [], [[1.0, 2.0]], [[F64.nan()]])
  expect repair_correlations(rows, 0.0, decimals: 13) fails :bad_correlation_floor
  expect repair_correlations(rows, 0.1, decimals: 13) fails :bad_decimals
  expect repair_correlations(rows, 0.1, [[7]], 13) fails :bad_decimals
}

// Takes a table whose variances are 1.
fn expect_close_or_too_far(rows: Rows, floor: F64, groups: [List<Int>], decimals: Int) {
  move = largest_move(rows, floor, groups, decimals) catch :too_far(_) { return }
  expect move <= 0.1
}

const halves_of_30 = List.filled_by(2, half => List.filled_by(15, k => 15 * half + k))

test "decimals don't wipe out a table that's one entry from valid" {
  var rows = rows_by(30, (i, j) => {
    if i == j { 1.0 } else { (0.97 * F64(3 * (i - j)).cos()).round_to(2) }
  })

  expect rows[0][29] == 0.55
  rows[0][29] = 0.57
  rows[29][0] = 0.57
  expect_close_or_too_far(rows, 0.01, halves_of_30, 2)
  expect largest_move(rows, 0.01, halves_of_30, 3) <= 0.1
  expect largest_move(rows, 0.01, [], 2) <= 0.1
}

test "nor one that was repaired with 3 decimals, and then changed by one step" {
  waves = rows_by(30, (i, j) => F64(i - j).cos().round_to(3))
  var rows = repair_correlations(waves, 0.01, decimals: 3).rows()
  rows[0][29] = (rows[0][29] - 0.001).round_to(3)
  rows[29][0] = rows[0][29]
  expect_close_or_too_far(rows, 0.01, halves_of_30, 3)
}

test "a variance that's too small for the decimals doesn't drag other correlations down" {
  rows: Rows = [[1.0, 0.99, 0.0094], [0.99, 1.0, 0.01], [0.0094, 0.01, 0.0001]]
  expect repair_correlations(rows, 0.01, [[0, 2]], 2) fails :too_far(_)

  repaired = repair_correlations(rows, 0.01, [[0, 2]], 4)
  expect repaired.get(0, 1) == 0.9743 and repaired.get(1, 2) == 0.0098
}

test "a lopsided table is held to its average, however slightly its sides differ" {
  lopsided: Rows = [[1e-4, 4.5e-5], [4.500000000000001e-5, 1e-4]]
  even: Rows = [[1e-4, 4.5e-5], [4.5e-5, 1e-4]]
  expect repair_correlations(lopsided, 1e-9, [], 3) fails :too_far(Position { row: 0, column: 1 })
  expect repair_correlations(lopsided, 1e-9, [], 6).rows() == even
  expect repair_correlations(even, 1e-9, [], 3).rows() == even
}

test "decimals may move a correlation by 0.1, and no further" {
  rows: Rows = [[1.0, 1.2], [1.2, 1.0]]
  expect repair_correlations(rows, 0.91, [], 0).rows() == diagonal([1.0, 1.0])
  expect repair_correlations(rows, 0.89, [], 0) fails :too_far(Position { row: 0, column: 1 })
  expect repair_correlations([[1.0, 0.05], [0.15, 1.0]], 0.1, [], 0).get(0, 1) == 0.0
  expect repair_correlations([[1.0, 0.05], [0.1500001, 1.0]], 0.1, [], 0) fails :too_far(_)
}

test "that limit is on the correlation, and not on the entry" {
  expect repair_correlations([[400.0, 720.0], [720.0, 900.0]], 0.104, [], 0).get(0, 1) == 537.0
}

test "being too far is reported last" {
  rows: Rows = [[1.0, 0.95, 0.5], [0.95, 1.0, 0.5], [0.5, 0.5, 1.0]]
  expect repair_correlations(rows, 0.1, [], 0) fails :too_far(_)
  expect repair_correlations(rows, 0.1, [[3]], 0) fails :no_such_row(3)
  expect repair_correlations(rows, 0.1, [[0, 1]], 0) fails :unkeepable_group(0)
}

test "being too far has a sentence of its own" {
  sentence = "{Problem.too_far(Position { row: 3, column: 7 })}"
  expect sentence.contains("row 3, column 7") and sentence.contains("more decimals")
}

test "an entry whose own nearest number is too far is named before one that the search moved" {
  rows: Rows = [
    [1.0, 1.2, 0.0, 0.0],
    [1.2, 1.0, 0.0, 0.0],
    [0.0, 0.0, 1e-4, 4.5e-5],
    [0.0, 0.0, 4.5e-5, 1e-4],
  ]
  expect repair_correlations(rows, 0.05, [], 0) fails :too_far(Position { row: 2, column: 3 })
  expect repair_correlations(rows, 0.05, [[2, 3]], 0) fails :too_far(Position { row: 0, column: 1 })

  repaired = repair_correlations(rows, 0.05, [[2, 3]], 2)
  expect repaired.get(0, 1) == 0.95 and repaired.get(2, 3) == 4.5e-5
}

test "a floor of 1 leaves only zeros, and a single row as it is" {
  expect repair_correlations([[7.123]], 1.0, [], 0).rows() == [[7.123]]

  rows: Rows = [[4.0, -3.0], [-3.0, 9.0]]
  repaired = repair_correlations(rows, 1.0, [], 2)
  expect repaired.rows() == diagonal([4.0, 9.0])
  expect repaired.get(0, 1).bits() == 0 and repaired.get(1, 0).bits() == 0
  expect repair_correlations(rows, 1.0, [[0, 1]], 2) fails :unkeepable_group(0)
}

test "a 0 that mirrors a -0 doesn't make a table lopsided" {
  rows: Rows = [[1.0, 0.123, 0.0], [0.123, 1.0, 0.0], [-0.0, 0.0, 1.0]]
  expect rows[2][0].bits() != rows[0][2].bits()
  expect repair_correlations(rows, 0.1, decimals: 1).get(0, 1) == 0.123
}
