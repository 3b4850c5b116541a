// Which failure a repair reports when several things are wrong, and the sentence that each prints.

import spd { Position, Problem, repair, repair_correlations }
import ./samples { Rows, diagonal }
import ./tables { two_pairs }

test "bad decimals are reported after the floor, and before the rows" {
  rows = each<Rows>(diagonal([1.0, 0.0]), [], [[1.0, 2.0]], [[F64.nan()]])
  expect repair_correlations(rows, 0.0, decimals: 13) fails :bad_correlation_floor
  expect repair_correlations(rows, 0.1, decimals: 13) fails :bad_decimals
  expect repair_correlations(rows, 0.1, [[7]], 13) fails :bad_decimals
}

test "one triangle is reported after the floor, the decimals and the rows, and before a variance" {
  rows: Rows = [[1.0, 999.0], [0.0, 0.0]]
  expect repair(rows, 0.0) fails :bad_floor
  expect repair_correlations(rows, 0.0) fails :bad_correlation_floor
  expect repair_correlations(rows, 0.1, [], 13) fails :bad_decimals
  expect repair_correlations(rows, 0.1) fails :one_triangle

  ragged: Rows = [[1.0, 999.0], [0.0]]
  expect repair(ragged, 0.1) fails :not_square
  expect repair_correlations(ragged, 0.1) fails :not_square

  endless: Rows = [[1.0, 999.0], [0.0, F64.infinity()]]
  expect repair(endless, 0.1) fails :not_finite(Position { row: 1, column: 1 })
  expect repair_correlations(endless, 0.1) fails :not_finite(Position { row: 1, column: 1 })
}

test "the first bad variance is named, before any row number" {
  expect repair_correlations(diagonal([1.0, -1.0, 0.0]), 0.1, [[7]]) fails :bad_variance(1)
}

test "a mark is reported after a bad variance, and before the groups" {
  rows: Rows = [[1.0, 999.0, 0.0], [999.0, 1.0, 0.0], [0.0, 0.0, 0.0]]
  expect repair_correlations(rows, 0.1) fails :bad_variance(2)

  groups = each<List<List<Int>>>([[0, 5]], [[0, 0]], [[0, 1]])
  expect repair_correlations([[1.0, 999.0], [999.0, 1.0]], 0.1, groups) fails :bad_correlation(
    Position { row: 0, column: 1 }
  )
}

test "the first bad row number is named, before any group that breaks the floor" {
  expect repair_correlations(two_pairs, 0.1, [[0, 1], [7]]) fails :no_such_row(7)
  expect repair_correlations(two_pairs, 0.1, [[2, 2], [7]]) fails :repeated_row(2)
  expect repair_correlations(two_pairs, 0.1, [[7], [2, 2]]) fails :no_such_row(7)
}

test "being too far is reported last" {
  rows: Rows = [[1.0, 0.95, 0.5], [0.95, 1.0, 0.5], [0.5, 0.5, 1.0]]
  expect repair_correlations(rows, 0.1, [], 0) fails :too_far(_)
  expect repair_correlations(rows, 0.1, [[3]], 0) fails :no_such_row(3)
  expect repair_correlations(rows, 0.1, [[0, 1]], 0) fails :unkeepable_group(0)
}

test "each failure has its own sentence, which names what's wrong" {
  expect "{Problem.bad_correlation_floor}".contains("above 0 and at most 1")
  expect "{Problem.bad_variance(7)}".contains("diagonal entry of row 7")
  expect "{Problem.no_such_row(7)}".contains("row 7, which the matrix doesn't have")
  expect "{Problem.repeated_row(7)}".contains("row 7 appears twice")
  expect "{Problem.unkeepable_group(7)}".contains("group 7 can't be kept")
}

test "being too far has a sentence of its own" {
  sentence = "{Problem.too_far(Position { row: 3, column: 7 })}"
  expect sentence.contains("row 3, column 7") and sentence.contains("more decimals")
}
