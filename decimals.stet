part of spd

// These run from about 1e-12 to exactly 1, where only the groups are left, which always fits.
const decimal_shrinks = List.filled_by(125, k => F64(0.8).powi(124 - k))

// Rounds the entries that join rows with different labels. A repaired table touches the floor, so
// the nearest decimals often break it, and then it takes others that are close.
fn Symmetric.in_decimals(self, labels: [Int], floor: F64, places: Places) -> Symmetric
    fails Problem {
  require labels.size == @size()

  claim if succeeds {
    result.meets_correlation_floor(floor) and keeps_groups(result, self, labels)
  }

  nearest = @with_free_entries(labels, (i, j) => decimal.nearest(@get(i, j), places))
  if nearest.meets_correlation_floor(floor) { return nearest }
  for share in decimal_shrinks {
    shrunk =
      @with_free_entries(labels, (i, j) => decimal.nearest(@get(i, j) * (1.0 - share), places))
    if shrunk.meets_correlation_floor(floor) { return shrunk }
  }

  fail :out_of_range
}
