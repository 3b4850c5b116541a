// Reads the table that a caller gives to either repair, and refuses one that holds something other
// than measurements.

part of spd

// If any mirrored entries differed, the rows were lopsided, and the table is their average.
data Reading { table: Symmetric, was_lopsided: Bool }

fn Reading.of(rows: [List<F64>]) -> Reading fails Problem {
  claim if succeeds {
    every i in 0..rows.size { result.table.get(i, i) == rows[i][i] }
  }

  claim if succeeds {
    result.table.size() == rows.size
      and (every entries in rows { entries.size == rows.size })
      and every j in 0..rows.size {
        every i in j..rows.size { result.table.get(i, j) == mirrored_average(rows, i, j) }
      }
  }

  claim if succeeds { result.was_lopsided == not is_well_formed(rows) }
  claim if succeeds { not has_one_triangle(rows) }

  table = Symmetric(rows) catch :not_symmetric(_) {
    check_both_triangles(rows)
    return Reading { table: average_of_sides(rows), was_lopsided: true }
  }

  Reading { table, was_lopsided: false }
}

fn average_of_sides(rows: [List<F64>]) -> Symmetric {
  require rows.all(entries => entries.size == rows.size)

  claim result.size() == rows.size and every j in 0..rows.size {
    every i in j..rows.size {
      if rows[i][j].is_finite() and rows[j][i].is_finite() {
        result.get(i, j) == mirrored_average(rows, i, j)
      }
    }
  }

  Symmetric { lower: Square.lower(rows.size, (row, column) => average_at(rows, row, column)) }
}

fn average_at(rows: [List<F64>], row: Int, column: Int) -> F64 {
  below = rows[row][column]
  above = rows[column][row]
  if below == above { below } else { 0.5 * below + 0.5 * above }
}

// A limit times this still takes in what's exactly at the limit, however its units were rounded.
const rounding_allowance = 1.0 + 16.0 * F64.epsilon()

// Averaging a triangle with one that was left blank would halve every entry.
fn check_both_triangles(rows: [List<F64>]) fails Problem {
  require rows.all(entries => entries.size == rows.size)

  claim if succeeds { not has_one_triangle(rows) }

  is_blank_above = find_above_diagonal(rows.size, (i, j) => rows[i][j] != 0.0) is none
  is_blank_below = find_above_diagonal(rows.size, (i, j) => rows[j][i] != 0.0) is none
  if not (is_blank_above or is_blank_below) { return }
  filled =
    find_above_diagonal(rows.size, (i, j) => not (is_noise(rows, i, j) and is_noise(rows, j, i)))
  if filled is not none { fail :one_triangle }
}

const max_noise = 1e-6 * rounding_allowance

fn is_noise(rows: [List<F64>], i: Int, j: Int) -> Bool {
  rows[i][j] == 0.0
    or correlation(rows[i][j].abs(), rows[i][i].abs().sqrt(), rows[j][j].abs().sqrt()) <= max_noise
}

const max_correlation = 2.0 * rounding_allowance

// Anything larger is likelier to mark a missing value than to be a measurement. It would drag the
// other correlations with it, and a huge one would swamp the search.
fn check_correlations(rows: [List<F64>]) fails Problem {
  require rows.all(entries => entries.size == rows.size)

  claim succeeds == are_correlations(rows)

  outside = find_above_diagonal(rows.size, (i, j) => {
    size = correlation(average_at(rows, j, i), rows[i][i].sqrt(), rows[j][j].sqrt()).abs()
    not (size <= max_correlation)
  })

  if outside is some(at) { fail :bad_correlation(at) }
}

// Returns the first place above the diagonal, row by row, for which `is_wanted(row, column)` holds.
fn find_above_diagonal(size: Size, is_wanted: fn(Int, Int) -> Bool) -> Position? {
  claim if result is some(at) {
    0 <= at.row < at.column < size and is_wanted(at.row, at.column)
  }

  claim if result is none {
    every i in 0..size {
      every j in i + 1..size { not is_wanted(i, j) }
    }
  }

  for row in 0..size {
    invariant every i in 0..row {
      every j in i + 1..size { not is_wanted(i, j) }
    }

    for column in row + 1..size {
      if is_wanted(row, column) { return Position { row, column } }
    }
  }

  none
}

// The claims are written in these terms, which are never compiled.

spec fn mirrored_average(rows: [List<F64>], i: Int, j: Int) -> F64 {
  if rows[i][j] == rows[j][i] { rows[i][j] } else { 0.5 * rows[i][j] + 0.5 * rows[j][i] }
}

// Whether some entry is more than noise, beyond rounding, and the other side of the diagonal is all
// zeros. The limit is 1e-6 plus 16 epsilons of itself, as `max_noise` is, but rounded up. It's
// written out, so that a slip in that constant can't move the claim too.
spec fn has_one_triangle(rows: [List<F64>]) -> Bool {
  any i in 0..rows.size {
    any j in 0..rows.size {
      i != j
        and rows[i][j] != 0.0
        and not (rows[i][j].abs() / rows[i][i].abs().sqrt() / rows[j][j].abs().sqrt()
          <= 1.000000000000004e-6)
        and every k in 0..rows.size {
          every l in k + 1..rows.size {
            (if i < j { rows[l][k] } else { rows[k][l] }) == 0.0
          }
        }
    }
  }
}

// Whether every correlation is from -2 to 2, within rounding, once mirrored entries are averaged.
// The limit is 2 plus 16 epsilons of itself, which is exactly `max_correlation`.
spec fn are_correlations(rows: [List<F64>]) -> Bool {
  every i in 0..rows.size {
    every j in i + 1..rows.size {
      (mirrored_average(rows, j, i) / rows[i][i].sqrt() / rows[j][j].sqrt()).abs()
        <= 2.000000000000007
    }
  }
}
