// Rounds the entries between groups together, so that their errors cancel where a group is thin.
//
// Whole multiples of a group's rows can be combined into new rows that are far less correlated.
// The new rows' entries have a number of decimals just if the old ones' do, so those are rounded
// instead. For twin rows, that means rounding one of them and their difference.

import ./cholesky
import ./decimal { Places }
import ./groups { Groups }
import ./square { Square }

pub type Lattice {
  // The lower triangle of the table, with zeros within the groups.
  between: Square,
  // Column k says how much of each old row is in new row k, in whole numbers.
  mixes: Square,
  // The inverse of that one's transpose.
  unmixes: Square,
}

// Takes a table's lower triangle. Returns none if it finds no rows to combine.
pub fn Lattice.of(lower: Square, groups: Groups, floor: F64) -> Lattice? {
  size = lower.size
  var own = groups.kept_part(lower)
  var found = Lattice {
    between: lower.minus(own),
    mixes: Square.identity(size),
    unmixes: Square.identity(size),
  }

  // What counts is how correlated the rows are above the floor, less the margin that it forgives.
  for i in 0..size {
    own.set(i, i, own.get(i, i) * (1.0 - floor + cholesky.margin(size)))
  }

  factor = try cholesky.factor_shrunk(own, 0.0)
  if found.reduce(factor.transposed()) { found } else { none }
}

// Lenstra, Lenstra and Lovász's reduction, of the vectors that are the columns of `upper`. It never
// combines those of different groups, which are perpendicular. Returns whether it combined any.
simd fn Lattice.reduce(edit self, take upper: Square) -> Bool {
  size = upper.size
  var k = 1, has_combined = false

  // Stopping early only leaves rows that are more correlated than they need be.
  for _ in 0..1000 + 20 * size * size {
    if k >= size { break }
    for j in reverse 0..k {
      times = (upper.get(j, k) / upper.get(j, j)).round()
      if times == 0.0 { continue }
      has_combined = true
      upper.add_column(k, j, -times, 0)
      @mixes.add_column(k, j, -times, 0)
      @unmixes.add_column(j, k, times, 0)
    }

    if upper.get(k - 1, k).hypot(upper.get(k, k)) < 0.99 * upper.get(k - 1, k - 1).abs() {
      upper.swap_columns(k - 1, k)
      @mixes.swap_columns(k - 1, k)
      @unmixes.swap_columns(k - 1, k)
      restore_triangle(edit upper, k)
      k = max(k - 1, 1)
    } else {
      k += 1
    }
  }

  has_combined
}

// Rotates rows k - 1 and k, to clear the entry that a swap left below the diagonal.
fn restore_triangle(edit upper: Square, k: Int) {
  length = upper.get(k - 1, k - 1).hypot(upper.get(k, k - 1))
  (cosine, sine) = (upper.get(k - 1, k - 1) / length, upper.get(k, k - 1) / length)
  for column in k - 1..upper.size {
    (above, below) = (upper.get(k - 1, column), upper.get(k, column))
    upper.set(k - 1, column, cosine * above + sine * below)
    upper.set(k, column, cosine * below - sine * above)
  }

  upper.set(k, k - 1, 0.0)
}

// Returns the entries between the groups, times `scale`, as decimals apart from a rounding error.
// Only what the nearest decimals leave over is mixed, which keeps the sums small.
pub fn Lattice.rounded_together(self, scale: F64, places: Places) -> Square {
  scaled = @between.with_scaled_columns(_ => scale)
  var whole = rounded_singly(scaled, places)
  rest = @mixes.transposed().times(scaled.minus(whole).mirrored()).times(@mixes)
  whole.add(
    @unmixes.times(rounded_singly(rest, places).mirrored()).times(@unmixes.transposed()),
    1.0,
  )
  whole
}

fn rounded_singly(lower: Square, places: Places) -> Square {
  Square.lower(lower.size, (i, j) => decimal.round(lower.get(i, j), places))
}
