part of spd

// How far decimals may take a correlation from the unrounded answer's.
const max_move = 0.1

// Rounds the free entries. A repaired table touches the floor, so the nearest decimals often break
// it. Then it's shrunk until they fit, and moved back as far as the floor allows. It fails if
// that's not close enough.
fn Symmetric.rounded_within_floor(self, groups: Groups, floor: F64, places: Places) -> Symmetric
    fails Problem {
  require groups.size() == @size()

  claim if succeeds {
    result.meets_correlation_floor(floor)
      and keeps_groups(result, self, groups)
      and has_decimals(result, groups, places)
      and is_close(result, self)
  }

  rounded = @with_decimals(groups, places, (i, j) => @get(i, j))

  // If even these are too far, no search can help.
  if @find_too_far(rounded) is some(at) { fail :too_far(at) }
  if rounded.meets_correlation_floor(floor) { return rounded }

  var best = @shrunk_to_fit(groups, floor, places)
  var search = Descent(best.lower, @lower, groups, floor, places)
  var least = search.squared_distance()
  for number in 0..descent.sweeps {
    search.sweep(number)
    distance = search.squared_distance()
    moved = @with_decimals(groups, places, (i, j) => search.table.get(i, j))
    if distance < least and moved.meets_correlation_floor(floor) {
      best = moved
      least = distance
    }
  }

  if @find_too_far(best) is some(at) { fail :too_far(at) }
  best
}

// Returns the first entry whose correlation in `moved` is too far from this table's.
fn Symmetric.find_too_far(self, moved: Symmetric) -> Position? {
  require moved.size() == @size()

  claim if result is none { is_close(moved, self) }

  units = Units.of(@lower)
  find_above_diagonal(@size(), (i, j) => {
    not (units.to_correlation(moved.get(i, j) - @get(i, j), i, j).abs() <= max_move)
  })
}

// These run from about 1e-12 to exactly 1, where only the kept entries are left.
const decimal_shrinks = List.filled_by(125, k => F64(0.8).powi(124 - k))

// Takes ever larger shares off the free entries, and returns the first decimals that meet the
// floor. The groups must have passed their check.
fn Symmetric.shrunk_to_fit(self, groups: Groups, floor: F64, places: Places) -> Symmetric
    fails Problem {
  require groups.size() == @size()

  mixing = Lattice.of(@lower, groups, floor)
  for share in decimal_shrinks {
    shrunk = @with_decimals(groups, places, (i, j) => @get(i, j) * (1.0 - share))
    if shrunk.meets_correlation_floor(floor) { return shrunk }

    // Thin groups seldom fit unless the entries' rounding errors cancel.
    if mixing is some(found) {
      together = found.rounded_together(1.0 - share, places)
      canceled = @with_decimals(groups, places, (i, j) => together.get(i, j))
      if canceled.meets_correlation_floor(floor) { return canceled }
    }
  }

  // No input is known to get here. The last share leaves the very table that `check_groups` passed,
  // or with no groups a diagonal one, which meets any floor. But that isn't proved.
  fail :out_of_range
}

fn Symmetric.with_decimals(
  self,
  groups: Groups,
  places: Places,
  entry: fn(Int, Int) -> F64,
) -> Symmetric {
  require groups.size() == @size()

  claim keeps_groups(result, self, groups) and has_decimals(result, groups, places)

  @with_free_entries(groups, (i, j) => decimal.round(entry(i, j), places))
}

// The claims are written in these terms, which are never compiled.

spec fn is_close(moved: Symmetric, table: Symmetric) -> Bool {
  moved.size() == table.size() and every i in 0..table.size() {
    every j in i + 1..table.size() {
      ((moved.get(i, j) - table.get(i, j)) / table.get(i, i).sqrt() / table.get(j, j).sqrt()).abs()
        <= 0.1
    }
  }
}

spec fn is_rounded(entry: F64, places: Places) -> Bool {
  any x: F64 { identical(entry, decimal.round(x, places)) }
}

spec fn has_decimals(table: Symmetric, groups: Groups, places: Places) -> Bool {
  table.size() == groups.size() and every j in 0..groups.size() {
    every i in j..groups.size() { groups.keeps(i, j) or is_rounded(table.get(i, j), places) }
  }
}
