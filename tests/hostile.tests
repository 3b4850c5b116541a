// With entries from anywhere among the floats, a call may fail, but may not panic or return a
// matrix that exact arithmetic would refuse. extremes.tests asks whether the answers are right.

import spd { Matrix, Method, Symmetric }
import ../support/rows { Rows, rows_by }
import ./exact
import ./samples { chained, extreme_correlations, extreme_variances }

type Variance = Int where 0 <= it < 9
type Correlation = Int where 0 <= it < 7
data Shape { variances: [Variance; 3], correlations: [Correlation; 2] }

fn Shape.rows(self) -> Rows {
  chained(
    @variances.map(k => extreme_variances[k]),
    @correlations.map(k => extreme_correlations[k]),
  )
}

fn expect_valid(work: fn() -> Matrix fails spd.Problem) {
  rows = work().rows() catch _ { return }
  expect rows == rows_by(rows.size, (i, j) => rows[j][i])
  expect exact.is_positive(rows)
}

test "whatever is made from one extreme matrix is valid" (shape: Shape, number: F64) {
  rows = shape.rows()
  expect_valid(() => Matrix(rows))
  expect_valid(() => Matrix(rows).sqrt())
  expect_valid(() => Matrix(rows).inverse())
  expect_valid(() => Matrix(rows).power(number))
  expect_valid(() => Matrix(rows).log().exp())
}

test "whatever is blended from extreme matrices is valid" (shapes: [Shape; 3], method: Method) {
  matrices = shapes.map(shape => Matrix(shape.rows()) catch _ {
    Matrix(rows_by(3, (i, j) => F64(Int(i == j))))
  })

  expect_valid(() => spd.blend(matrices[0], matrices[1], 0.3, method))
  expect_valid(() => spd.weighted_mean(matrices, [1.0, 1e-20, 2.0], method))
}

test "whatever is made from arbitrary entries is valid" (entries: [[F64; 3]; 3], floor: F64) {
  expect_valid(() => spd.repair(rows_by(3, (i, j) => entries[i][j]), floor.abs()))
  expect_valid(() => Symmetric(rows_by(3, (i, j) => entries[max(i, j)][min(i, j)])).exp())
}

test "whatever is repaired with extreme variances and arbitrary entries is valid" (
  shape: Shape,
  entry: F64,
) {
  var rows = shape.rows()
  rows[2][0] = each(entry, 2.0 * rows[0][0].sqrt() * rows[2][2].sqrt())
  expect_valid(() => spd.repair_correlations(rows, each(5e-324, 0.4), [[0, 1]]))
}

test "asking for decimals only makes such a repair fail as too far" (
  shape: Shape,
  correlation: Correlation,
) {
  var rows = shape.rows()
  rows[2][0] = (1.0 + extreme_correlations[correlation]) * rows[0][0].sqrt() * rows[2][2].sqrt()
  rows[0][2] = rows[2][0]
  floor = each(5e-324, 0.4)
  groups = each<List<List<Int>>>([], [[0, 1]])
  _ = spd.repair_correlations(rows, floor, groups) catch _ { return }
  repaired = spd.repair_correlations(rows, floor, groups, each(0, 12)) catch :too_far(_) { return }
  expect exact.is_positive(repaired.rows())
}
