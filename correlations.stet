part of spd

// Returns the matrix whose correlations are nearest to those of `rows`, among those that keep the
// diagonal and have no eigenvalue of their correlations below `floor`. Each of the `trusted` groups
// lists some rows, and the entries that join two rows of one group are kept too. If the rows
// already meet the floor, they come back untouched. Otherwise, if `decimals` is given, the entries
// that aren't kept are rounded to that many, in a way that still meets the floor. It fails if it
// finds none that keep every correlation within 0.1 of the unrounded answer's. It refuses a table
// with only one triangle filled in, or with a correlation outside -2 to 2.
pub fn repair_correlations(
  rows: [List<F64>],
  floor: F64,
  trusted: [List<Int>] = [],
  decimals: Int? = none,
) -> Matrix fails Problem {
  claim if succeeds {
    result.size() == rows.size and every i in 0..rows.size { result.get(i, i) == rows[i][i] }
  }

  claim if succeeds {
    every group in trusted {
      every i in group {
        every j in group {
          result.get(i, j) == mirrored_average(rows, max(i, j), min(i, j))
        }
      }
    }
  }

  claim if succeeds { result.symmetric.meets_correlation_floor(floor) }
  claim if succeeds { not has_one_triangle(rows) }
  claim if succeeds { are_correlations(rows) }
  claim if is_well_formed(rows)
      and 0.0 < floor <= 1.0
      and are_decimals(decimals)
      and (every i in 0..rows.size { rows[i][i] > 0.0 })
      and are_correlations(rows)
      and are_groups(trusted, rows.size)
      and Symmetric(rows).meets_correlation_floor(floor) {
    succeeds and has_entries(result.symmetric, rows)
  }

  claim if succeeds
      and decimals is some(places)
      and not (is_well_formed(rows) and Symmetric(rows).meets_correlation_floor(floor)) {
    every j in 0..rows.size {
      every i in j + 1..rows.size {
        are_together(trusted, i, j) or is_rounded(result.get(i, j), places)
      }
    }
  }

  claim if succeeds {
    0.0 < floor <= 1.0 and are_decimals(decimals) and are_groups(trusted, rows.size)
  }

  // Each answer follows from one unrounded table, which lets proved.stet compare two calls.
  claim if succeeds {
    if Reading.of(rows).table.meets_correlation_floor(floor) {
      follows(result.symmetric, Reading.of(rows).table, decimals)
    } else {
      follows(
        result.symmetric,
        completed(Reading.of(rows).table, Groups(trusted, rows.size), floor).table,
        decimals,
      )
    }
  }

  if not (0.0 < floor <= 1.0) { fail :bad_correlation_floor }
  if decimals is some(count) and Places.of(count) is none { fail :bad_decimals }
  Reading { table: given, was_lopsided } = Reading.of(rows)
  for row in 0..rows.size {
    if not (rows[row][row] > 0.0) { fail :bad_variance(row) }
  }

  check_correlations(rows)
  groups = Groups(trusted, rows.size)
  if not given.meets_correlation_floor(floor) {
    check_groups(given, groups, floor)
    return Matrix.of(given.moved_to_floor(groups, floor, decimals))
  }

  // A lopsided table still needed repair, so its average is rounded like any other answer.
  if was_lopsided and decimals is some(places) {
    check_groups(given, groups, floor)
    return Matrix.of(given.in_decimals(groups, floor, places))
  }

  Matrix.of(given)
}

// Repairs a table that breaks the floor, and whose groups have passed their check.
fn Symmetric.moved_to_floor(self, groups: Groups, floor: F64, decimals: Places?) -> Symmetric
    fails Problem {
  require groups.size() == @size()

  claim if succeeds {
    result.meets_correlation_floor(floor) and keeps_groups(result, self, groups)
  }

  claim if succeeds {
    follows(result, completed(self, groups, floor).table, decimals)
  }

  claim if succeeds and decimals is some(places) { has_decimals(result, groups, places) }

  unrounded = completed(self, groups, floor)
  if decimals is some(places) { return unrounded.table.in_decimals(groups, floor, places) }
  if unrounded.problem is some(problem) { fail problem }
  unrounded.table
}

// Whether it passes the positivity check, and no eigenvalue of its correlations is below the floor
// beyond rounding.
fn Symmetric.meets_correlation_floor(self, floor: F64) -> Bool {
  @is_positive() and cholesky.meets_correlation_floor(@lower, floor)
}

// The nearest matrix only touches the floor, so its free entries are shrunk by a tiny share, to
// leave room for their rounding. The first of these nearly always does, and the last is under 1e-4.
const shrinks = List.filled_by(40, k => 1e-10 * F64(1.4).powi(k))

// If no floats were found that fit, the table misses the floor and `problem` says why. Decimals can
// still start from it.
data Unrounded { table: Symmetric, problem: Problem? = none }

// Returns the nearest matrix that meets the floor, where the groups have passed their check.
fn completed(given: Symmetric, groups: Groups, floor: F64) -> Unrounded fails Problem {
  require groups.size() == given.size()

  claim if succeeds {
    (result.problem is not none or result.table.meets_correlation_floor(floor))
      and keeps_groups(result.table, given, groups)
  }

  units = Units.of(given.lower)
  found = Completion.of(units.correlations(given.lower), groups, floor)
  for shrink in shrinks {
    shrunk = found.shrunk(shrink)

    // If two groups touch a tiny floor, twin rows in one may need exactly equal correlations with
    // the other. So each share gets a second try, with fewer digits.
    for grain in [0.0, F64(1).ldexp(shrink.frexp().1 - 12)] {
      repaired = given.with_free_entries(groups, (i, j) => {
        units.to_entry(rounded(shrunk.get(i, j), grain), i, j)
      })

      if repaired.meets_correlation_floor(floor) { return Unrounded { table: repaired } }
    }
  }

  nearest = found.shrunk(0.0)
  table = given.with_free_entries(groups, (i, j) => units.to_entry(nearest.get(i, j), i, j))

  // Only a group that's within a rounding error of failing its check leaves so little room.
  if found.thinnest_group is some(place) {
    return Unrounded { table, problem: :unkeepable_group(place) }
  }

  Unrounded { table, problem: :out_of_range }
}

fn rounded(x: F64, grain: F64) -> F64 {
  if grain == 0.0 { x } else { (x / grain).round() * grain }
}

// The claims are written in these terms, which are never compiled.

spec fn are_decimals(decimals: Int?) -> Bool {
  if decimals is some(count) { 0 <= count <= 12 } else { true }
}

spec fn follows(answer: Symmetric, unrounded: Symmetric, decimals: Int?) -> Bool {
  identical(answer, unrounded) or (decimals is not none and is_close(answer, unrounded))
}
