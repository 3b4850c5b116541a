// Which failure a repair reports when several things are wrong, and the sentence that each prints.

import spd { Position, Problem, repair, repair_correlations }
import ../support/rows { Rows, rows_by }
import ./samples { diagonal }
import ./tables { two_pairs }

// This is the whole order. The call starts with everything wrong, and each step mends just what was
// reported. The tests below it try other inputs at the same steps.
test "failures come in this order" {
  var floor = 0.0, decimals = 13
  var groups: List<List<Int>> = [[0, 1], [2, 2], [7]]
  var rows: Rows = [
    [1.0, 0.95, 0.5, 999.0],
    [0.0, 1.0, 0.5, 0.0],
    [0.0, 0.0, 1.0, 0.0],
    [0.0, 0.0, 0.0, F64.nan(), 0.0],
  ]
  expect repair_correlations(rows, floor, groups, decimals) fails :bad_correlation_floor
  expect repair(rows, floor) fails :bad_floor

  floor = 0.1
  expect repair_correlations(rows, floor, groups, decimals) fails :bad_decimals

  decimals = 0
  expect repair_correlations(rows, floor, groups, decimals) fails :not_square
  expect repair(rows, floor) fails :not_square

  rows[3].truncate(4)
  expect repair_correlations(rows, floor, groups, decimals) fails :not_finite(_)
  expect repair(rows, floor) fails :not_finite(_)

  rows[3][3] = 0.0
  expect repair_correlations(rows, floor, groups, decimals) fails :one_triangle
  expect repair(rows, floor) fails :one_triangle

  rows = rows_by(4, (i, j) => rows[min(i, j)][max(i, j)])
  expect repair_correlations(rows, floor, groups, decimals) fails :bad_variance(3)
  expect repair(rows, floor) succeeds

  rows[3][3] = 1.0
  expect repair_correlations(rows, floor, groups, decimals) fails :bad_correlation(_)

  rows[0][3] = 0.0
  rows[3][0] = 0.0
  expect repair_correlations(rows, floor, groups, decimals) fails :repeated_row(2)

  // Bad row numbers of either kind are met in the order that they're listed.
  groups = [[0, 1], [7]]
  expect repair_correlations(rows, floor, groups, decimals) fails :no_such_row(7)

  groups = [[0, 1]]
  expect repair_correlations(rows, floor, groups, decimals) fails :unkeepable_group(0)

  groups = []
  expect repair_correlations(rows, floor, groups, decimals) fails :too_far(_)

  decimals = 2
  expect repair_correlations(rows, floor, groups, decimals) succeeds
}

test "bad decimals are reported after the floor, and before the rows" {
  rows = each<Rows>(diagonal([1.0, 0.0]), [], [[1.0, 2.0]], [[F64.nan()]])
  expect repair_correlations(rows, 0.0, decimals: 13) fails :bad_correlation_floor
  expect repair_correlations(rows, 0.1, decimals: 13) fails :bad_decimals
  expect repair_correlations(rows, 0.1, [[7]], 13) fails :bad_decimals
}

test "one triangle is reported after the floor, the decimals and the rows, and before a variance" {
  rows: Rows = [[1.0, 999.0], [0.0, 0.0]]
  expect repair(rows, 0.0) fails :bad_floor
  expect repair_correlations(rows, 0.0) fails :bad_correlation_floor
  expect repair_correlations(rows, 0.1, [], 13) fails :bad_decimals
  expect repair_correlations(rows, 0.1) fails :one_triangle

  ragged: Rows = [[1.0, 999.0], [0.0]]
  expect repair(ragged, 0.1) fails :not_square
  expect repair_correlations(ragged, 0.1) fails :not_square

  endless: Rows = [[1.0, 999.0], [0.0, F64.infinity()]]
  expect repair(endless, 0.1) fails :not_finite(Position { row: 1, column: 1 })
  expect repair_correlations(endless, 0.1) fails :not_finite(Position { row: 1, column: 1 })
}

test "the first bad variance is named, before any row number" {
  expect repair_correlations(diagonal([1.0, -1.0, 0.0]), 0.1, [[7]]) fails :bad_variance(1)
}

test "a bad correlation is reported after a bad variance, and before the groups" {
  rows: Rows = [[1.0, 999.0, 0.0], [999.0, 1.0, 0.0], [0.0, 0.0, 0.0]]
  expect repair_correlations(rows, 0.1) fails :bad_variance(2)

  groups = each<List<List<Int>>>([[0, 5]], [[0, 0]], [[0, 1]])
  expect repair_correlations([[1.0, 999.0], [999.0, 1.0]], 0.1, groups) fails :bad_correlation(
    Position { row: 0, column: 1 }
  )
}

test "the first bad row number is named, before any group that breaks the floor" {
  expect repair_correlations(two_pairs, 0.1, [[0, 1], [7]]) fails :no_such_row(7)
  expect repair_correlations(two_pairs, 0.1, [[2, 2], [7]]) fails :repeated_row(2)
  expect repair_correlations(two_pairs, 0.1, [[7], [2, 2]]) fails :no_such_row(7)
}

test "being too far is reported last" {
  rows: Rows = [[1.0, 0.95, 0.5], [0.95, 1.0, 0.5], [0.5, 0.5, 1.0]]
  expect repair_correlations(rows, 0.1, [], 0) fails :too_far(_)
  expect repair_correlations(rows, 0.1, [[3]], 0) fails :no_such_row(3)
  expect repair_correlations(rows, 0.1, [[0, 1]], 0) fails :unkeepable_group(0)
}

test "each failure has its own sentence, which names what's wrong" {
  at = Position { row: 3, column: 7 }
  expect "{Problem.bad_correlation_floor}".contains("above 0 and at most 1")
  expect "{Problem.bad_decimals}" == "a number of decimals must be from 0 to 12"
  expect "{Problem.one_triangle}".contains("fill in the other triangle")
  expect "{Problem.bad_variance(7)}".contains("diagonal entry of row 7")
  expect "{Problem.bad_correlation(at)}".contains("row 3, column 7 is outside -2 to 2")
  expect "{Problem.no_such_row(7)}".contains("row 7, which the matrix doesn't have")
  expect "{Problem.repeated_row(7)}".contains("row 7 appears twice")
  expect "{Problem.unkeepable_group(7)}".contains("group 7 can't be kept")
  expect "{Problem.too_far(at)}".contains("row 3, column 7")
  expect "{Problem.too_far(at)}".contains("more decimals")
}
