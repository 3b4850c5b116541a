part of spd

// Returns the nearest symmetric matrix that has no eigenvalue below `floor`. The rows may be
// lopsided, singular or indefinite, but both triangles must be filled in. If they already meet the
// floor, they come back untouched.
pub fn repair(rows: [List<F64>], floor: F64) -> Matrix fails Problem {
  claim if is_well_formed(rows)
      and 0.0 < floor
      and floor.is_finite()
      and Symmetric(rows).meets_floor(floor) {
    succeeds
      and has_entries(result.symmetric, rows)
      and identical(result.symmetric, Symmetric(rows))
  }

  claim if succeeds { result.symmetric.meets_floor(floor) }
  claim if succeeds { not has_one_triangle(rows) }

  if not is_floor(floor) { fail :bad_floor }
  symmetric = Reading.of(rows).table
  if symmetric.meets_floor(floor) { return Matrix.of(symmetric) }
  repaired = Matrix.of_computed(raised_to_floor(symmetric.lower, floor))
  if not repaired.symmetric.meets_floor(floor) { fail :out_of_range }
  repaired
}

fn is_floor(floor: F64) -> Bool { floor > 0.0 and floor.is_finite() }

// Whether it passes the positivity check, and no eigenvalue is below the floor beyond rounding.
fn Symmetric.meets_floor(self, floor: F64) -> Bool {
  @is_positive() and cholesky.meets_floor(@lower, floor)
}

// Rebuilds the matrix from the floor and what each eigenvalue has above it. Adding the shortfalls
// to the matrix instead would lose the floor when it cancelled a large negative eigenvalue.
fn raised_to_floor(take lower: Square, floor: F64) -> Square fails Problem {
  // Huge rows that are singular could cancel to an eigenvalue of exactly 0, and their rounding
  // would then be taken for a small row's variance. The margin keeps that eigenvalue clear of 0.
  margin = cholesky.margin(lower.size)
  for i in 0..lower.size {
    if lower.get(i, i) > 0.0 { lower.set(i, i, lower.get(i, i) * (1.0 + margin)) }
  }

  if not lower.is_finite() { fail :out_of_range }

  spectrum = Spectrum.of(lower)
  var raised = spectrum.axes.outer_sum(spectrum.values.map(value => max(value - floor, 0.0)))

  // The headroom keeps rounding from taking the result back under the floor. It also gets it
  // through the positivity check, if the floor is too small to show beside the diagonal.
  headroom = 1.0 + 2.0 * margin
  for i in 0..lower.size { raised.set(i, i, (raised.get(i, i) + floor) * headroom) }
  raised
}
