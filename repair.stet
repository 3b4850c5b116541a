part of spd

// Returns the nearest symmetric matrix that has no eigenvalue below `floor`. The rows may be
// lopsided, singular or indefinite, but both triangles must be filled in. If they already meet the
// floor, they come back untouched.
pub fn repair(rows: [List<F64>], floor: F64) -> Matrix fails Problem {
  claim if Symmetric(rows) returns given and is_floor(floor) and given.meets_floor(floor) {
    succeeds and identical(result.symmetric, given)
  }

  // The same again, from the caller's own rows.
  claim if is_well_formed(rows)
      and 0.0 < floor
      and floor.is_finite()
      and Symmetric(rows).meets_floor(floor) {
    succeeds and has_entries(result.symmetric, rows)
  }

  claim if succeeds { result.symmetric.meets_floor(floor) }
  claim if succeeds { not has_one_triangle(rows) }

  if not is_floor(floor) { fail :bad_floor }
  symmetric = symmetrized(rows)
  if symmetric.meets_floor(floor) { return Matrix.of(symmetric) }
  repaired = Matrix.of_computed(raised_to_floor(symmetric.lower, floor))
  if not repaired.symmetric.meets_floor(floor) { fail :out_of_range }
  repaired
}

fn is_floor(floor: F64) -> Bool { floor > 0.0 and floor.is_finite() }

// Whether it passes the positivity check, and no eigenvalue is below the floor beyond rounding.
fn Symmetric.meets_floor(self, floor: F64) -> Bool {
  @is_positive() and cholesky.meets_floor(@lower, floor)
}

fn symmetrized(rows: [List<F64>]) -> Symmetric fails Problem {
  claim if succeeds {
    every i in 0..rows.size { result.get(i, i) == rows[i][i] }
  }

  claim if succeeds {
    result.size() == rows.size
      and (every entries in rows { entries.size == rows.size })
      and every j in 0..rows.size {
        every i in j..rows.size { result.get(i, j) == mirrored_average(rows, i, j) }
      }
  }

  claim if succeeds { not has_one_triangle(rows) }

  Symmetric(rows) catch :not_symmetric(_) {
    check_both_triangles(rows)
    average_of_sides(rows)
  }
}

// Averaging a triangle with one that was left blank would halve every entry.
fn check_both_triangles(rows: [List<F64>]) fails Problem {
  require rows.all(entries => entries.size == rows.size)

  claim if succeeds { not has_one_triangle(rows) }

  is_blank_above = find_above_diagonal(rows.size, (i, j) => rows[i][j] != 0.0) is none
  is_blank_below = find_above_diagonal(rows.size, (i, j) => rows[j][i] != 0.0) is none
  if not (is_blank_above or is_blank_below) { return }
  filled =
    find_above_diagonal(rows.size, (i, j) => not (is_noise(rows, i, j) and is_noise(rows, j, i)))
  if filled is not none { fail :one_triangle }
}

// A limit times this still takes in what's exactly at the limit, however its units were rounded.
const rounding_allowance = 1.0 + 16.0 * F64.epsilon()

const max_noise = 1e-6 * rounding_allowance

fn is_noise(rows: [List<F64>], i: Int, j: Int) -> Bool {
  rows[i][j] == 0.0
    or rows[i][j].abs() / rows[i][i].abs().sqrt() / rows[j][j].abs().sqrt() <= max_noise
}

fn average_of_sides(rows: [List<F64>]) -> Symmetric {
  require rows.all(entries => entries.size == rows.size)

  claim result.size() == rows.size and every j in 0..rows.size {
    every i in j..rows.size {
      if rows[i][j].is_finite() and rows[j][i].is_finite() {
        result.get(i, j) == mirrored_average(rows, i, j)
      }
    }
  }

  Symmetric { lower: Square.lower(rows.size, (row, column) => average_at(rows, row, column)) }
}

fn average_at(rows: [List<F64>], row: Int, column: Int) -> F64 {
  below = rows[row][column]
  above = rows[column][row]
  if below == above { below } else { 0.5 * below + 0.5 * above }
}

// Rebuilds the matrix from the floor and what each eigenvalue has above it. Adding the shortfalls
// to the matrix instead would lose the floor when it cancelled a large negative eigenvalue.
fn raised_to_floor(take lower: Square, floor: F64) -> Square fails Problem {
  // Huge rows that are singular could cancel to an eigenvalue of exactly 0, and their rounding
  // would then be taken for a small row's variance. The margin keeps that eigenvalue clear of 0.
  margin = cholesky.margin(lower.size)
  for i in 0..lower.size {
    if lower.get(i, i) > 0.0 { lower.set(i, i, lower.get(i, i) * (1.0 + margin)) }
  }

  if not lower.is_finite() { fail :out_of_range }

  spectrum = Spectrum.of(lower)
  var raised = spectrum.axes.outer_sum(spectrum.values.map(value => max(value - floor, 0.0)))

  // The headroom keeps rounding from taking the result back under the floor. It also gets it
  // through the positivity check, if the floor is too small to show beside the diagonal.
  headroom = 1.0 + 2.0 * margin
  for i in 0..lower.size { raised.set(i, i, (raised.get(i, i) + floor) * headroom) }
  raised
}

// The claims are written in these terms, which are never compiled.

// Whether some entry is more than noise, beyond rounding, and the other side of the diagonal is all
// zeros.
spec fn has_one_triangle(rows: [List<F64>]) -> Bool {
  any i in 0..rows.size {
    any j in 0..rows.size {
      i != j
        and rows[i][j] != 0.0
        and not (rows[i][j].abs() / rows[i][i].abs().sqrt() / rows[j][j].abs().sqrt()
          <= 1.000000000000004e-6)
        and every k in 0..rows.size {
          every l in k + 1..rows.size {
            (if i < j { rows[l][k] } else { rows[k][l] }) == 0.0
          }
        }
    }
  }
}
