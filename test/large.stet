// Runs each operation on matrices far larger than the other tests use, including banded ones and
// ones with repeated eigenvalues, which are the slowest to converge.

import spd { Matrix, Method }
import ../support/rows { rows_by }
import ./checks { confirm }

const size = 100

fn banded(i: Int, j: Int) -> F64 {
  if i == j { 2.0 } else if (i - j).abs() == 1 { -1.0 } else { 0.0 }
}

fn main() {
  matrices = [
    Matrix(rows_by(size, banded)),
    Matrix(rows_by(size, (i, j) => F64(0.1).powi((i - j).abs()))),
    Matrix(rows_by(size, (i, j) => if i == j { 2.0 } else { 1.0 })),
    Matrix(rows_by(size, (i, j) => F64(min(i, j) + 1))),
  ]

  for matrix in matrices {
    confirm("exp undoes log", spd.distance(matrix.log().exp(), matrix) < 1e-8)
    confirm("squaring undoes sqrt", spd.distance(matrix.sqrt().power(2.0), matrix) < 1e-8)
    repaired = spd.repair(matrix.rows(), 1.1)
    confirm("repair reaches the floor", repaired.axes()[0].value.is_near(1.1, 1e-8))
    confirm("repair only enlarges", repaired.is_at_least(matrix))
  }

  nearly_round = Matrix(rows_by(size, (i, j) => F64(1e-7).powi((i - j).abs())))
  drift = nearly_round.log().exp().log_determinant - nearly_round.log_determinant
  confirm("exp doesn't inflate the determinant", drift.abs() < 2e-13)

  expected = matrices.sum(matrix => matrix.log_determinant) / 4.0
  for method in Method.all {
    center = spd.mean(matrices, method)
    confirm("a mean keeps the determinant", center.log_determinant.is_near(expected, 1e-9))
    middle = spd.blend(matrices[0], matrices[3], 0.5, method)
    halves = (spd.distance(matrices[0], middle, method), spd.distance(middle, matrices[3], method))
    confirm("a midpoint is halfway", halves.0.is_near(halves.1, 1e-8))
  }
}
