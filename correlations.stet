part of spd

// Returns the matrix whose correlations are nearest to those of `rows`, among those that keep the
// diagonal and have no eigenvalue of their correlations below `floor`. Each of the `trusted` groups
// lists some rows, and the entries that join two rows of one group are kept too. If the rows
// already meet the floor, they come back untouched. Otherwise, if `decimals` is given, the entries
// that aren't kept are rounded to that many, in a way that still meets the floor. It fails if it
// finds none that keep every correlation within 0.1 of the unrounded answer's. It refuses a table
// with only one triangle filled in, or with a correlation outside -2 to 2.
pub fn repair_correlations(
  rows: [List<F64>],
  floor: F64,
  trusted: [List<Int>] = [],
  decimals: Int? = none,
) -> Matrix fails Problem {
  claim if succeeds {
    result.size() == rows.size and every i in 0..rows.size { result.get(i, i) == rows[i][i] }
  }

  claim if succeeds {
    every group in trusted {
      every i in group {
        every j in group {
          result.get(i, j) == mirrored_average(rows, max(i, j), min(i, j))
        }
      }
    }
  }

  claim if succeeds { result.symmetric.meets_correlation_floor(floor) }
  claim if succeeds { not has_one_triangle(rows) }
  claim if succeeds { are_correlations(rows) }
  claim if is_well_formed(rows)
      and 0.0 < floor <= 1.0
      and are_decimals(decimals)
      and (every i in 0..rows.size { rows[i][i] > 0.0 })
      and are_correlations(rows)
      and are_groups(trusted, rows.size)
      and Symmetric(rows).meets_correlation_floor(floor) {
    succeeds and has_entries(result.symmetric, rows)
  }

  claim if succeeds
      and decimals is some(places)
      and not (is_well_formed(rows) and Symmetric(rows).meets_correlation_floor(floor)) {
    every j in 0..rows.size {
      every i in j + 1..rows.size {
        are_together(trusted, i, j) or is_rounded(result.get(i, j), places)
      }
    }
  }

  claim if succeeds {
    0.0 < floor <= 1.0 and are_decimals(decimals) and are_groups(trusted, rows.size)
  }

  // Decimals don't change the unrounded table, which lets proved.stet compare two calls.
  claim if succeeds and Reading.of(rows).table.meets_correlation_floor(floor) {
    is_same_or_close(result.symmetric, Reading.of(rows).table, decimals)
  }

  claim if succeeds and not Reading.of(rows).table.meets_correlation_floor(floor) {
    is_same_or_close(
      result.symmetric,
      Reading.of(rows).table.unrounded(Groups(trusted, rows.size), floor),
      decimals,
    )
  }

  if not (0.0 < floor <= 1.0) { fail :bad_correlation_floor }
  if decimals is some(count) and Places.of(count) is none { fail :bad_decimals }
  Reading { table: given, was_lopsided } = Reading.of(rows)
  for row in 0..rows.size {
    if not (rows[row][row] > 0.0) { fail :bad_variance(row) }
  }

  check_correlations(rows)
  groups = Groups(trusted, rows.size)
  if not given.meets_correlation_floor(floor) {
    check_groups(given, groups, floor)
    return Matrix.of(given.moved_to_floor(groups, floor, decimals))
  }

  // A lopsided table still needed repair, so its average is rounded like any other answer.
  if was_lopsided and decimals is some(places) {
    check_groups(given, groups, floor)
    return Matrix.of(given.rounded_within_floor(groups, floor, places))
  }

  Matrix.of(given)
}

// Repairs a table that breaks the floor, and whose groups have passed their check. It finds the
// nearest correlations, fits floats to them, and then rounds those if there are decimals.
fn Symmetric.moved_to_floor(self, groups: Groups, floor: F64, decimals: Places?) -> Symmetric
    fails Problem {
  require groups.size() == @size()

  claim if succeeds {
    result.meets_correlation_floor(floor) and keeps_groups(result, self, groups)
  }

  claim if succeeds {
    is_same_or_close(result, @unrounded(groups, floor), decimals)
  }

  claim if succeeds and decimals is some(places) { has_decimals(result, groups, places) }

  if decimals is some(places) {
    return @unrounded(groups, floor).rounded_within_floor(groups, floor, places)
  }

  completion = Completion.of(@lower, groups, floor)
  if @fitted_to(completion, groups, floor) is some(fitted) { return fitted }

  // Only a group that's within a rounding error of failing its check leaves so little room.
  if completion.thinnest_group is some(place) { fail :unkeepable_group(place) }
  fail :out_of_range
}

// Whether it passes the positivity check, and no eigenvalue of its correlations is below the floor
// beyond rounding.
fn Symmetric.meets_correlation_floor(self, floor: F64) -> Bool {
  @is_positive() and cholesky.meets_correlation_floor(@lower, floor)
}

// The nearest matrix only touches the floor, so its free entries are shrunk by a tiny share, to
// leave room for their rounding. The first of these nearly always does, and the last is under 1e-4.
const shrinks = List.filled_by(40, k => 1e-10 * F64(1.4).powi(k))

// Returns the table with the completion's correlations, in floats that meet the floor, or none if
// the groups leave no room for any.
fn Symmetric.fitted_to(self, completion: Completion, groups: Groups, floor: F64) -> Symmetric? {
  require groups.size() == @size()

  claim if result is some(fitted) {
    fitted.meets_correlation_floor(floor) and keeps_groups(fitted, self, groups)
  }

  for shrink in shrinks {
    shrunk = completion.shrunk(shrink)

    // If two groups touch a tiny floor, twin rows in one may need exactly equal correlations with
    // the other. So each share gets a second try, with fewer digits.
    for grain in [0.0, F64(1).ldexp(shrink.frexp().1 - 12)] {
      fitted = @with_correlations(groups, (i, j) => coarsened(shrunk.get(i, j), grain))
      if fitted.meets_correlation_floor(floor) { return fitted }
    }
  }

  none
}

// Returns the closest multiple of `grain`. A grain of 0 keeps every digit.
fn coarsened(x: F64, grain: F64) -> F64 {
  if grain == 0.0 { x } else { (x / grain).round() * grain }
}

// Returns the table that decimals start from and stay close to, which is the answer without them.
// If no floats fit, decimals still may, so they start from a table that just misses the floor.
fn Symmetric.unrounded(self, groups: Groups, floor: F64) -> Symmetric fails Problem {
  require groups.size() == @size()

  claim if succeeds { keeps_groups(result, self, groups) }

  completion = Completion.of(@lower, groups, floor)
  if @fitted_to(completion, groups, floor) is some(fitted) { return fitted }
  unshrunk = completion.shrunk(0.0)
  @with_correlations(groups, (i, j) => unshrunk.get(i, j))
}

// Gives the free entries these correlations.
fn Symmetric.with_correlations(self, groups: Groups, value: fn(Int, Int) -> F64) -> Symmetric {
  require groups.size() == @size()

  claim keeps_groups(result, self, groups)

  units = Units.of(@lower)
  @with_free_entries(groups, (i, j) => units.to_entry(value(i, j), i, j))
}

// The claims are written in these terms, which are never compiled.

spec fn are_decimals(decimals: Int?) -> Bool {
  if decimals is some(count) { 0 <= count <= 12 } else { true }
}

// Only decimals may take an answer away from the unrounded table, and then not far.
spec fn is_same_or_close(answer: Symmetric, unrounded: Symmetric, decimals: Int?) -> Bool {
  identical(answer, unrounded) or (decimals is not none and is_close(answer, unrounded))
}
