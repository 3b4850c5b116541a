// Measures how far decimals take a repair from the unrounded answer, how often that's too far, and
// how long it takes. It prints the figures that README.md gives, and takes about ten minutes.

import math
import random { Rng }
import spd
import ../../support/rows { Rows, rows_by, runs_of }

const floors = [1e-9, 0.01, 0.1]

// The first `count` runs of three rows are trusted, and have `room` above the floor. If that's
// negative, each is first repaired by itself, with the same decimals.
data Kind { name: Text, count: Int, room: F64 }

// Correlations from two, five or many common factors, with errors of up to 0.2 or 1 outside the
// groups. Two factors leave the least room for rounding.
fn random_table(edit rng: Rng, size: Int, kind: Kind, floor: F64) -> Rows {
  factors = if kind.count > 0 { 2 } else { [2, 5, size][rng.below(3)] }
  noise = [0.2, 1.0][rng.below(2)]
  samples = List.filled_by(size, _ => List.filled_by(factors, _ => rng.normal()))
  lengths = samples.map(sample => math.dot(sample, sample).sqrt())
  errors = rows_by(size, (_, _) => noise * (2.0 * rng.float() - 1.0))
  rows_by(size, (i, j) => {
    if i == j { return 1.0 }
    truth = math.dot(samples[i], samples[j]) / (lengths[i] * lengths[j])
    if i / 3 == j / 3 and i / 3 < kind.count { return truth * (1.0 - floor - kind.room) }
    truth + errors[max(i, j)][min(i, j)]
  })
}

fn repair_alone(edit rows: Rows, group: [Int], floor: F64, decimals: Int) {
  own = rows_by(group.size, (i, j) => rows[group[i]][group[j]])
  repaired = spd.repair_correlations(own, floor, [], decimals)
  for i, row in group {
    for j, column in group { rows[row][column] = repaired.get(i, j) }
  }
}

// Each table is judged by its furthest entry, in steps of the last decimal.
fn measure(kind: Kind, size: Int, decimals: Int) {
  var rng = random.new(1), furthest = List<F64>(), too_far = 0, slowest = 0s
  groups = runs_of(3, min(size - 1, 3 * kind.count))
  while furthest.size + too_far < (if size < 100 { 1000 } else { 10 }) {
    floor = floors[rng.below(floors.size)]
    var rows = random_table(edit rng, size, kind, floor)
    for group in groups { repair_alone(edit rows, group, floor, decimals) }
    unrounded = spd.repair_correlations(rows, floor, groups)
    if unrounded.rows() == rows { continue }

    start = Clock.monotonic()
    answer: spd.Matrix? = spd.repair_correlations(rows, floor, groups, decimals) catch :too_far(_) {
      none
    }

    slowest = max(slowest, Clock.monotonic() - start)
    repaired = answer else {
      too_far += 1
      continue
    }

    gaps = rows_by(size, (i, j) => (repaired.get(i, j) - unrounded.get(i, j)).abs())
    largest = gaps.flat_map(row => row).max() else panic("there is an entry")
    furthest.push(largest * F64(10).powi(decimals))
  }

  Console.print("  {size} rows, {decimals} decimals: {too_far} too far, slowest {slowest}")
  if furthest.is_empty() { return }
  furthest.sort_by(steps => steps)
  (median, worst) = (furthest[furthest.size / 2], furthest[furthest.size - 1])
  Console.print(
    "    {furthest.size} answered: median {median.to_fixed(1)}, worst {worst.to_fixed(1)}"
  )
}

fn main() {
  kinds = [
    Kind { name: "no groups", count: 0, room: 0.0 },
    Kind { name: "all in groups, 0.05 above the floor", count: 100, room: 0.05 },
    Kind { name: "all in groups that were repaired with decimals", count: 100, room: -0.05 },
    Kind { name: "one group that touches the floor", count: 1, room: 0.0 },
  ]
  for kind in kinds {
    Console.print(kind.name)
    for size in [4, 10, 30, 200] {
      for decimals in [2, 3] { measure(kind, size, decimals) }
    }
  }
}
