// Input that a repair refuses, above all tables that hold something other than measurements, which
// it would only disguise.

import random
import spd { Position, Problem, repair, repair_correlations }
import ../support/rows { Rows, rows_by }
import ./exact
import ./samples { SmallSize, diagonal, extreme_variances, gap, in_mixed_units }
import ./tables { three }

test "a bad floor, table or variance is refused" {
  expect repair_correlations(three, each(0.0, 1.5, -1.0, F64.nan())) fails :bad_correlation_floor
  expect repair_correlations(diagonal([1.0, each(0.0, -1.0)]), 0.1) fails :bad_variance(1)
  expect repair_correlations([], 0.1) fails :empty
  expect repair_correlations([[1.0, 2.0]], 0.1) fails :not_square
  expect repair_correlations([[F64.nan()]], 0.1) fails :not_finite(Position { row: 0, column: 0 })
  expect repair_correlations([[1e-300, 1e300], [1e300, 1e-300]], 0.1) fails :bad_correlation(
    Position { row: 0, column: 1 }
  )
}

const upper: Rows = [[1.0, 0.9, 0.8], [0.0, 1.0, 0.7], [0.0, 0.0, 1.0]]

fn transposed(rows: Rows) -> Rows { rows_by(rows.size, (i, j) => rows[j][i]) }

fn expect_one_triangle(rows: Rows) {
  expect repair(rows, 1e-9) fails :one_triangle
  expect repair_correlations(rows, 1e-9, [], each<Int?>(none, 2)) fails :one_triangle
}

fn expect_averaged(rows: Rows, average: Rows) {
  expect repair(rows, 0.1).rows() == average
  expect repair_correlations(rows, 0.1).rows() == average
}

test "a table with only one triangle filled in is refused" {
  expect_one_triangle(each<Rows>(upper, transposed(upper), [[1e-12, 1e-13], [0.0, 1e-12]]))
  expect repair_correlations(upper, 1e-9, [[0, 1]]) fails :one_triangle
}

test "other lopsided tables are averaged" {
  expect_averaged([[1.0, 1e-7], [0.0, 1.0]], [[1.0, 5e-8], [5e-8, 1.0]])
  expect_averaged(
    [[1.0, 0.9, 0.0], [0.0, 1.0, 0.0], [0.2, 0.0, 1.0]],
    [[1.0, 0.45, 0.1], [0.45, 1.0, 0.0], [0.1, 0.0, 1.0]],
  )
}

test "noise ends at exactly a millionth, in any units" {
  (a, b, noise) = each((1.0, 1.0, 1e-6), (3.0, 3.0, 3e-6), (100.0, 100.0, 1e-4), (4.0, 9.0, -6e-6))
  expect_averaged([[a, noise], [0.0, b]], [[a, noise / 2.0], [noise / 2.0, b]])
  expect_one_triangle([[a, noise * (1.0 + 1e-13)], [0.0, b]])
}

test "noise goes by the sizes of the diagonal entries, and there's none beside a 0" {
  expect repair([[-4.0, 5e-6], [0.0, 9.0]], 1.0).get(1, 1).is_near(9.0, 1e-9)
  expect_one_triangle([[-4.0, 7e-6], [-0.0, 9.0]])
  expect_one_triangle([[1e300, 1e-300], [0.0, 0.0]])
}

fn problem_of(work: fn() -> spd.Matrix fails Problem) -> Problem? {
  _ = work() catch problem { return problem }
  none
}

test "just the tables with one triangle are refused for it, whatever their diagonals" (
  seed: u32,
  size: SmallSize,
) {
  var rng = random.new(seed)
  diagonals = extreme_variances.map(x => x) + [0.0, -4.0]
  own = List.filled_by(size, _ => diagonals[rng.below(diagonals.size)])
  shares = [0.0, -0.0, 0.9999999e-6, -1.0000001e-6, 0.9]
  filled = [0.0, 0.1, 1.0]
  (above, below) = (filled[rng.below(3)], filled[rng.below(3)])
  rows = rows_by(size, (i, j) => {
    if i == j { return own[i] }
    if not rng.chance(if i < j { above } else { below }) { return 0.0 }
    if rng.chance(0.1) { return 5e-324 }
    shares[rng.below(shares.size)] * own[i].abs().sqrt() * own[j].abs().sqrt()
  })

  is_halved = exact.has_one_triangle(rows)
  expect (problem_of(() => repair(rows, 0.1)) is some(:one_triangle)) == is_halved
  expect (problem_of(() => repair_correlations(rows, 0.1)) is some(:one_triangle)) == is_halved
}

fn marked(mark: F64) -> Rows {
  [[1.0, 0.982, 0.8, mark], [0.982, 1.0, 0.9, -0.1], [0.8, 0.9, 1.0, 0.9], [mark, -0.1, 0.9, 1.0]]
}

test "a mark for a missing value is refused, with decimals or without, trusted or not" {
  rows = marked(each(1e20, 999.0, -9.0, 2.001))
  groups = each<List<List<Int>>>([[0, 1]], [], [[3, 0]])
  expect repair_correlations(rows, 0.01, groups, each<Int?>(none, 2)) fails :bad_correlation(
    Position { row: 0, column: 3 }
  )
}

test "the first such entry is named, row by row" {
  var rows = marked(5.0)
  rows[2][1] = 999.0
  expect repair_correlations(rows, 0.01) fails :bad_correlation(Position { row: 0, column: 3 })
  rows[2][0] = -999.0
  expect repair_correlations(rows, 0.01) fails :bad_correlation(Position { row: 0, column: 2 })
}

test "a correlation of 2 is repaired, and it's the average that's judged" {
  expect repair_correlations(marked(2.0), 0.01, [[0, 1]]).get(0, 3).is_near(0.8785, 0.001)
  expect repair_correlations([[4.0, 12.5], [11.5, 9.0]], 0.1).get(0, 1).is_near(5.4, 1e-5)
  expect repair_correlations([[1.0, 999.0], [-998.0, 1.0]], 0.1).get(0, 1) == 0.5
}

test "`repair` takes entries of any size" {
  repaired = repair([[1.0, 999.0], [999.0, 1.0]], 1.0)
  expect gap(repaired.rows(), [[500.5, 499.5], [499.5, 500.5]]) < 1e-9
}

test "a correlation of 2 is repaired in any units, and one that's beyond rounding is named" (
  seed: u32,
  size: SmallSize,
) {
  var rng = random.new(seed)
  (row, column) = (rng.below(size), size)
  draws = rows_by(size + 1, (_, _) => [2.0, -2.0, 0.3, 0.0][rng.below(4)])
  var correlations =
    rows_by(size + 1, (i, j) => if i == j { 1.0 } else { draws[max(i, j)][min(i, j)] })
  digits = each(0.0, 3.0, 100.0)
  _ = repair_correlations(in_mixed_units(edit rng, correlations, digits), 0.01)

  excess = F64(10).pow(each(-13.0, 30.0) * rng.float())
  correlations[row][column] = (2.0 + excess) * if rng.chance(0.5) { 1.0 } else { -1.0 }
  correlations[column][row] = correlations[row][column]
  rows = in_mixed_units(edit rng, correlations, digits)
  expect repair_correlations(rows, 0.01) fails :bad_correlation(Position { row, column })
}

test "among the smallest and largest floats, just those outside -2 to 2 are refused" {
  (a, b) = (each(extreme_variances), each(extreme_variances))
  entry = each(1.4, 1.9999, 2.0001, 3.0) * a.sqrt() * b.sqrt()
  if not entry.is_finite() { return }
  problem = problem_of(() => repair_correlations([[a, entry], [entry, b]], 0.1))
  expect (problem is some(:bad_correlation(_))) == exact.is_over(entry, 2, 1, a, b)
}
