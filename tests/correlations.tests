// The cases that were asked for with `repair_correlations`, and its failures.

import spd { Position, Problem, repair_correlations }
import ./samples { Rows, diagonal, rows_by }
import ./tables { four, higham, three, two_pairs }

test "a correlation beyond 1 comes down to the floor, and the variances stay" {
  (floor, covariance) = each((0.1, 5.4), (1.0, 0.0), (1e-300, 6.0))
  repaired = repair_correlations([[4.0, 12.5], [11.5, 9.0]], floor)
  expect repaired.get(0, 0) == 4.0 and repaired.get(1, 1) == 9.0
  expect repaired.get(0, 1).is_near(covariance, 6e-6) and repaired.get(0, 1) < 6.0
}

test "a floor of 1 leaves no correlation at all" {
  expect repair_correlations([[4.0, 12.5], [11.5, 9.0]], 1.0).rows() == diagonal([4.0, 9.0])
}

test "Higham's example is repaired, and then stays as it is" {
  repaired = repair_correlations(higham, 1e-9)
  expect repaired.get(0, 1).is_near(0.7606898, 1e-6)
  expect repaired.get(1, 2).is_near(0.7606898, 1e-6)
  expect repaired.get(0, 2).is_near(0.1572981, 1e-6)
  expect repair_correlations(repaired.rows(), 1e-9) == repaired
}

test "the floor applies to the correlations, whatever the units" {
  rows: Rows = [[1e4, 90.0, 0.009], [90.0, 1.0, -9e-5], [0.009, -9e-5, 1e-8]]
  repaired = repair_correlations(rows, 0.01)
  for i in 0..3 { expect repaired.get(i, i) == rows[i][i] }
  expect repaired.get(0, 1).is_near(49.5, 1e-4)
  expect repaired.get(0, 2).is_near(0.00495, 1e-8)
  expect repaired.get(1, 2).is_near(-4.95e-5, 1e-10)

  touching: Rows = [[1e-12, 0.5], [0.5, 1e12]]
  expect repair_correlations(touching, 0.5).rows() == touching
}

test "trusted groups are kept, and an empty one has no effect" {
  repaired = repair_correlations(four, 0.05, [[0, 2], [3, 1]])
  expect repaired.get(0, 2) == 0.8 and repaired.get(1, 3) == 0.6
  expect repaired.get(0, 1).is_near(0.5372537, 1e-6)
  expect repaired.get(0, 3).is_near(0.0791752, 1e-6)
  expect repaired.get(1, 2).is_near(0.4042859, 1e-6)
  expect repaired.get(2, 3).is_near(0.3819329, 1e-6)
  expect repair_correlations(four, 0.05, [[], [1, 3], [], [2, 0]]) == repaired
}

test "a group that only touches the floor is kept" {
  repaired = repair_correlations(three, 0.1, [[0, 1]])
  expect repaired.get(0, 1) == 0.9
  expect repaired.get(0, 2).is_near(0.6, 1e-3) and repaired.get(1, 2).is_near(0.6, 1e-3)
}

test "it's the average of mirrored entries that's kept" {
  rows: Rows = [[1.0, 0.25, 2.0], [0.75, 1.0, 0.0], [2.0, 0.0, 1.0]]
  expect repair_correlations(rows, 0.1, [[0, 1]]).get(0, 1) == 0.5
  expect repair_correlations([[1.0, 0.25], [0.75, 1.0]], 0.1).rows() == [[1.0, 0.5], [0.5, 1.0]]
}

test "a group that breaks the floor is named by its place in the list" {
  expect repair_correlations(three, 0.2, [[2], [0, 1]]) fails :unkeepable_group(1)
  expect repair_correlations(three, 0.2, [[], [], [1, 0], [2]]) fails :unkeepable_group(2)
  expect repair_correlations(three, 0.2, [[0, 1, 2]]) fails :unkeepable_group(0)
}

test "a group is too thin if it would fail the positivity check at the full size" {
  thin = 1.0 - 1e-13
  table_of_3 = rows_by(3, (i, j) => if i == j { 1.0 } else if i + j == 1 { thin } else { 2.0 })
  table_of_40 = rows_by(40, (i, j) => if i == j { 1.0 } else if i + j == 1 { thin } else { 2.0 })
  expect repair_correlations(table_of_3, 1e-300, [[0, 1]]).get(0, 1) == thin
  expect repair_correlations(table_of_40, 1e-300, [[2], [0, 1]]) fails :unkeepable_group(1)
}

test "a bad row number is named, even if the table needs no repair" {
  rows = each(three, diagonal([1.0, 1.0, 1.0]))
  expect repair_correlations(rows, 0.1, [[0, 1], [1, 2]]) fails :repeated_row(1)
  expect repair_correlations(rows, 0.1, [[2, 2]]) fails :repeated_row(2)
  expect repair_correlations(rows, 0.1, [[0, 3]]) fails :no_such_row(3)
  expect repair_correlations(rows, 0.1, [[-1]]) fails :no_such_row(-1)
}

test "a bad floor, table or variance is refused" {
  expect repair_correlations(three, each(0.0, 1.5, -1.0, F64.nan())) fails :bad_correlation_floor
  expect repair_correlations(diagonal([1.0, each(0.0, -1.0)]), 0.1) fails :bad_variance(1)
  expect repair_correlations([], 0.1) fails :empty
  expect repair_correlations([[1.0, 2.0]], 0.1) fails :not_square
  expect repair_correlations([[F64.nan()]], 0.1) fails :not_finite(Position { row: 0, column: 0 })
  expect repair_correlations([[1e-300, 1e300], [1e300, 1e-300]], 0.1) fails :bad_correlation(
    Position { row: 0, column: 1 }
  )
}

test "each failure has its own sentence, which names what's wrong" {
  expect "{Problem.bad_correlation_floor}".contains("above 0 and at most 1")
  expect "{Problem.bad_variance(7)}".contains("diagonal entry of row 7")
  expect "{Problem.no_such_row(7)}".contains("row 7, which the matrix doesn't have")
  expect "{Problem.repeated_row(7)}".contains("row 7 appears twice")
  expect "{Problem.unkeepable_group(7)}".contains("group 7 can't be kept")
}

test "the first group that breaks the floor is named, even if a later one is thinner" {
  expect repair_correlations(two_pairs, 0.1, [[0, 1], [2, 3]]) fails :unkeepable_group(0)
  expect repair_correlations(two_pairs, 0.03, [[0, 1], [2, 3]]) fails :unkeepable_group(1)
}

test "the first bad row number is named, before any group that breaks the floor" {
  expect repair_correlations(two_pairs, 0.1, [[0, 1], [7]]) fails :no_such_row(7)
  expect repair_correlations(two_pairs, 0.1, [[2, 2], [7]]) fails :repeated_row(2)
  expect repair_correlations(two_pairs, 0.1, [[7], [2, 2]]) fails :no_such_row(7)
}

test "the first bad variance is named, before any row number" {
  expect repair_correlations(diagonal([1.0, -1.0, 0.0]), 0.1, [[7]]) fails :bad_variance(1)
}

test "a table that meets the floor but is too thin for the positivity check keeps its diagonal" {
  thin = 1.0 - F64(1).ldexp(-50)
  rows: Rows = [[1.0, thin], [thin, 1.0]]
  repaired = repair_correlations(rows, 1e-16)
  expect repaired.get(0, 0) == 1.0 and repaired.get(1, 1) == 1.0
  expect 0.0 < thin - repaired.get(0, 1) < 1e-6
  expect repair_correlations(rows, 1e-16, [[0, 1]]) fails :unkeepable_group(0)
}
