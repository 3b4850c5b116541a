// Measures how far decimals take a repair from the unrounded answer, and how often that's too far.
// It prints README.md's table of those figures, and then the slowest call at each size. It takes
// about ten minutes.

import math
import random { Rng }
import spd
import ../../support/rows { Rows, rows_by, runs_of }

const sizes = [4, 10, 30, 200]
const floors = [1e-9, 0.01, 0.1]

// Which runs of three rows are trusted. The table's last row never is.
type Trusted = no_runs | first_run | all_runs

// A group is drawn with its eigenvalues at least `room` above the floor, and then repaired by
// itself, with the same decimals. That only changes one that's under the floor, as it may be if
// the room is negative.
data Kind { name: Text, trusted: Trusted, room: F64 }

// How many of a table's first rows are drawn as groups.
fn Kind.grouped_rows(self, size: Int) -> Int {
  match @trusted {
    :no_runs => 0
    :first_run => 3
    :all_runs => size
  }
}

// Correlations from two, five or many common factors, with errors of up to 0.2 or 1 outside the
// groups. Two factors leave the least room for rounding.
fn random_table(edit rng: Rng, size: Int, kind: Kind, floor: F64) -> Rows {
  factors = if kind.trusted is :no_runs { [2, 5, size][rng.below(3)] } else { 2 }
  noise = [0.2, 1.0][rng.below(2)]
  samples = List.filled_by(size, _ => List.filled_by(factors, _ => rng.normal()))
  lengths = samples.map(sample => math.dot(sample, sample).sqrt())
  errors = rows_by(size, (_, _) => noise * (2.0 * rng.float() - 1.0))
  rows_by(size, (i, j) => {
    if i == j { return 1.0 }
    truth = math.dot(samples[i], samples[j]) / (lengths[i] * lengths[j])
    if i / 3 == j / 3 and i < kind.grouped_rows(size) { return truth * (1.0 - floor - kind.room) }
    truth + errors[max(i, j)][min(i, j)]
  })
}

fn repair_alone(edit rows: Rows, group: [Int], floor: F64, decimals: Int) {
  own = rows_by(group.size, (i, j) => rows[group[i]][group[j]])
  repaired = spd.repair_correlations(own, floor, [], decimals)
  for i, row in group {
    for j, column in group { rows[row][column] = repaired.get(i, j) }
  }
}

// Each table that's answered is judged by its furthest entry.
data Tally { furthest: List<F64> = [], too_far: Int = 0, slowest: Duration = 0s }

fn Tally.calls(self) -> Int { @furthest.size + @too_far }

fn measure(kind: Kind, size: Int, decimals: Int) -> Tally {
  var rng = random.new(1), tally = Tally {}
  groups = runs_of(3, min(size - 1, kind.grouped_rows(size)))
  while tally.calls() < (if size < 100 { 1000 } else { 10 }) {
    floor = floors[rng.below(floors.size)]
    var rows = random_table(edit rng, size, kind, floor)
    for group in groups { repair_alone(edit rows, group, floor, decimals) }
    unrounded = spd.repair_correlations(rows, floor, groups)
    if unrounded.rows() == rows { continue }

    start = Clock.monotonic()
    answer: spd.Matrix? = spd.repair_correlations(rows, floor, groups, decimals) catch :too_far(_) {
      none
    }

    tally.slowest = max(tally.slowest, Clock.monotonic() - start)
    repaired = answer else {
      tally.too_far += 1
      continue
    }

    gaps = rows_by(size, (i, j) => (repaired.get(i, j) - unrounded.get(i, j)).abs())
    tally.furthest.push(gaps.flat_map(row => row).max() else panic("there is an entry"))
  }

  tally
}

// The median and the worst case, to a tenth of the last decimal, and the share that failed.
fn Tally.cell(self, decimals: Int) -> Text {
  if @furthest.is_empty() { return "All failed" }
  sorted = @furthest.sorted_by(gap => gap)
  (median, worst) = (sorted[sorted.size / 2], sorted[sorted.size - 1])
  figures = "{median.to_fixed(decimals + 1)}, {worst.to_fixed(decimals + 1)}"
  if @too_far == 0 { return figures }
  "{figures}; {(100.0 * F64(@too_far) / F64(@calls())).round_to(1)}% failed"
}

fn print_row(cells: [Text]) { Console.print("| {cells.join(" | ")} |") }

fn main() {
  kinds = [
    Kind { name: "None", trusted: :no_runs, room: 0.0 },
    Kind { name: "Throughout, each 0.05 above the floor", trusted: :all_runs, room: 0.05 },
    Kind {
      name: "Throughout, each repaired before with the same floor and decimals",
      trusted: :all_runs,
      room: -0.05,
    },
    Kind {
      name: "One that touches the floor, as after a repair with no decimals",
      trusted: :first_run,
      room: 0.0,
    },
  ]
  print_row(["Trusted groups", "Decimals"] + sizes.map(size => "{size} rows"))
  Console.print("|-|{"-:|".repeat(sizes.size + 1)}")

  var slowest = sizes.map(_ => 0s)
  for kind in kinds {
    for decimals in [2, 3] {
      tallies = sizes.map(size => measure(kind, size, decimals))
      print_row([kind.name, "{decimals}"] + tallies.map(tally => tally.cell(decimals)))
      for k, tally in tallies { slowest[k] = max(slowest[k], tally.slowest) }
    }
  }

  Console.print("")
  for k, size in sizes {
    Console.print("The slowest call at {size} rows took {slowest[k]}.")
  }
}
