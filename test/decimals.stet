// Repairs tables of 200 rows to a number of decimals. `stet build` makes it about five times faster
// than it is as a script, so each is given a minute here.

import spd
import ../support/rows { rows_by, runs_of }
import ./checks { confirm }

const size = 200
const floor = 1e-4

// Each run of `width` rows is a trusted group, whose correlations are 0.123.
fn repair_waves(width: Int, decimals: Int) {
  groups = runs_of(width, size)
  rows = rows_by(size, (i, j) => {
    if i == j { return 1.0 }
    if i / width == j / width { 0.123 } else { 0.9 * F64((i + 1) * (j + 1)).sin() }
  })

  start = Clock.monotonic()
  repaired = spd.repair_correlations(rows, floor, groups, decimals)
  took = Clock.monotonic() - start
  Console.print("groups of {width}, with {decimals} decimals: {took}")
  confirm("it takes under a minute", took < 60s)
  confirm("it meets the floor", repaired.axes()[0].value >= floor * (1.0 - 1e-6))

  unrounded = spd.repair_correlations(rows, floor, groups)
  for i in 0..size {
    for j in 0..size {
      entry = repaired.get(i, j)
      if i / width == j / width {
        confirm("a group is kept", entry == rows[i][j])
      } else {
        confirm("an entry can be typed", entry.to_fixed(decimals).to_float() == entry)
        confirm(
          "an entry is close",
          entry.is_near(unrounded.get(i, j), 4.0 / F64(10).powi(decimals)),
        )
      }
    }
  }
}

// Both halves are trusted, and are 0.05 above the floor of 0.01.
fn repair_halves(decimals: Int) {
  groups = runs_of(100, size)
  rows = rows_by(size, (i, j) => {
    F64(i - j).cos() * if i != j and i / 100 == j / 100 { 0.94 } else { 1.0 }
  })

  start = Clock.monotonic()
  answer: spd.Matrix? = spd.repair_correlations(rows, 0.01, groups, decimals) catch :too_far(_) {
    none
  }

  took = Clock.monotonic() - start
  Console.print("halves, with {decimals} decimals: {took}")
  confirm("it takes under a minute", took < 60s)
  repaired = answer else return confirm("only 2 decimals may be too few", decimals == 2)

  unrounded = spd.repair_correlations(rows, 0.01, groups)
  for i in 0..size {
    for j in 0..i {
      confirm("an entry is within 0.1", repaired.get(i, j).is_near(unrounded.get(i, j), 0.1))
    }
  }
}

fn main() {
  repair_waves(1, 3)
  repair_waves(5, 2)
  repair_halves(2)
  repair_halves(3)
}
