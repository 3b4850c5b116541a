// Tables for `repair_correlations`, and the promises that each of its answers is held to.

import math
import random { Rng }
import spd { repair_correlations }
import ../support/rows { Rows, rows_by }
import ./exact
import ./samples { diagonal, margin }

pub type Groups = List<List<Int>>

pub const higham: Rows = [[1.0, 1.0, 0.0], [1.0, 1.0, 1.0], [0.0, 1.0, 1.0]]

pub const three: Rows = [[1.0, 0.9, 0.8], [0.9, 1.0, 0.4], [0.8, 0.4, 1.0]]

pub const four: Rows = [
  [1.0, 0.9, 0.8, -0.3],
  [0.9, 1.0, 0.1, 0.6],
  [0.8, 0.1, 1.0, 0.7],
  [-0.3, 0.6, 0.7, 1.0],
]

pub const two_pairs: Rows = [
  [1.0, 0.95, 0.0, 0.0],
  [0.95, 1.0, 0.0, 0.0],
  [0.0, 0.0, 1.0, 0.99],
  [0.0, 0.0, 0.99, 1.0],
]

// Deals the rows out in a random order. Some groups may be empty, and some rows in none.
pub fn random_groups(edit rng: Rng, size: Int) -> Groups {
  var order = List.filled_by(size, row => row)
  rng.shuffle(edit order)
  var groups = List.filled_by(rng.below(4), _ => List<Int>())
  for row in order {
    place = rng.below(groups.size + 1)
    if place < groups.size { groups[place].push(row) }
  }

  groups
}

pub fn is_kept(groups: Groups, i: Int, j: Int) -> Bool {
  i == j or groups.any(group => group.has(i) and group.has(j))
}

// Correlations from -2 to 2, except that no group has an eigenvalue below `least`. One that has
// more rows than there are samples has that very eigenvalue, apart from rounding.
pub fn random_table(edit rng: Rng, size: Int, groups: Groups, least: F64) -> Rows {
  count = rng.between(1, size)
  samples = List.filled_by(size, _ => List.filled_by(count, _ => rng.normal()))
  lengths = samples.map(sample => math.dot(sample, sample).sqrt())
  draws = rows_by(size, (_, _) => 4.0 * rng.float() - 2.0)
  rows_by(size, (i, j) => {
    if i == j { return 1.0 }
    if not is_kept(groups, i, j) { return draws[max(i, j)][min(i, j)] }
    (1.0 - least) * math.dot(samples[i], samples[j]) / (lengths[i] * lengths[j])
  })
}

// The correlations exceed a floor just if the rows exceed this.
pub fn floors_of(rows: Rows, floor: F64) -> Rows {
  diagonal(List.filled_by(rows.size, i => floor * rows[i][i]))
}

pub fn expect_promises(rows: Rows, floor: F64, groups: Groups, decimals: Int? = none) {
  repaired = repair_correlations(rows, floor, groups, decimals).rows()
  expect repaired == rows_by(rows.size, (i, j) => {
    if is_kept(groups, i, j) { rows[i][j] } else { repaired[j][i] }
  })

  expect exact.exceeds(repaired, floors_of(rows, floor * (1.0 - 1.000001e-6)))
  expect exact.exceeds_when_lifted(repaired, floors_of(rows, floor), 1.25 * margin(rows.size))
  expect repair_correlations(repaired, floor, groups, decimals).rows() == repaired
}

pub type Measure = entries | correlations

// The most that any entry or correlation differs between two tables that have the same variances.
pub fn furthest(a: Rows, b: Rows, measure: Measure) -> F64 {
  gaps = rows_by(a.size, (i, j) => {
    (a[i][j] - b[i][j]).abs() / if measure is :entries { 1.0 } else { (a[i][i] * a[j][j]).sqrt() }
  })

  gaps.flat_map(row => row).max() else panic("there is an entry")
}

// The most that asking for decimals moves any entry of the answer.
pub fn largest_move(rows: Rows, floor: F64, groups: [List<Int>], decimals: Int) -> F64 {
  unrounded = repair_correlations(rows, floor, groups)
  furthest(repair_correlations(rows, floor, groups, decimals).rows(), unrounded.rows(), :entries)
}
