// Repairs tables of 200 rows, with and without trusted groups. `stet build` makes it about five
// times faster than it is as a script, so those with groups are given a minute here.

import spd { Matrix }
import ../support/rows { rows_by, runs_of }
import ./checks { Failed, confirm }

const size = 200
const floor = 1e-4

fn wave(i: Int, j: Int) -> F64 {
  if i == j { 1.0 } else { 0.9 * F64((i + 1) * (j + 1)).sin() }
}

fn timed_repair(name: Str, rows: [List<F64>], groups: [List<Int>], limit: Duration) -> Matrix {
  start = Clock.monotonic()
  repaired = spd.repair_correlations(rows, floor, groups)
  took = Clock.monotonic() - start
  Console.print("{name}: {took}")
  confirm("{name} takes under {limit}", took < limit)
  confirm("{name} reaches the floor", repaired.axes()[0].value.is_near(floor, 1e-8))
  repaired
}

// Repairs each run of `width` rows by itself, to a floor of its own, and then trusts them all.
fn join(width: Int, own_floor: F64) {
  groups = runs_of(width, size)
  parts = groups.map(group => {
    spd.repair_correlations(rows_by(group.size, (i, j) => wave(group[i], group[j])), own_floor)
  })

  rows = rows_by(size, (i, j) => {
    if i / width == j / width { parts[i / width].get(i % width, j % width) } else { wave(i, j) }
  })

  repaired = timed_repair("groups of {width} at {own_floor}", rows, groups, 60s)
  for group in groups {
    is_kept = group.all(i => group.all(j => repaired.get(i, j) == rows[i][j]))
    confirm("a group is kept", is_kept)
  }
}

// Searching for an answer with this mark in the table would take minutes.
fn refuse_mark() {
  rows = rows_by(size, (i, j) => {
    if (i - j).abs() == size - 1 { 1e20 } else { F64(0.5).powi((i - j).abs()).round_to(2) }
  })

  start = Clock.monotonic()
  _ = spd.repair_correlations(rows, 0.01) catch :bad_correlation(at) {
    confirm("a mark is refused within a second", Clock.monotonic() - start < 1s)
    confirm("the mark is named", at.row == 0 and at.column == size - 1)
    return
  }

  fail Failed { what: "a mark is refused" }
}

fn main() {
  refuse_mark()
  repaired = timed_repair("no groups", rows_by(size, (i, j) => wave(i, j)), [], 10s)
  for (i, j, expected) in [(0, 1, 0.0642808), (0, 199, -0.1378241), (198, 199, 0.0575920)] {
    confirm("entry {i}, {j} is right", repaired.get(i, j).is_near(expected, 1e-6))
  }

  for width in [199, 100, 5] {
    for own_floor in [floor, 0.02] { join(width, own_floor) }
  }
}
