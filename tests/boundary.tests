// The positivity check, the comparisons and repair's floor all rest on a margin that grows with the
// size. These matrices are singular by construction, so the exact answer is known at any size.

import random { Rng }
import spd { Matrix, Symmetric, repair }
import ../support/rows { Rows, rows_by }
import ./exact
import ./samples { MediumSize, diagonal, margin }

const sizes = List.filled_by(39, i => i + 2) + [64, 100, 257]

// Returns the stiffness of points that are joined to each other by springs, and to nothing else.
// Its entries are whole numbers, so it's exactly flat where all the points move together, and
// positive in every other direction.
fn singular(edit rng: Rng, size: Int) -> Rows {
  draws = rows_by(size, (_, _) => F64(rng.between(1, 1000)))
  springs = rows_by(size, (i, j) => if i == j { 0.0 } else { draws[max(i, j)][min(i, j)] })
  rows_by(size, (i, j) => if i == j { springs[i].sum() } else { -springs[i][j] })
}

// Adds a share of each diagonal entry to itself. If the matrix was singular, that share becomes its
// smallest eigenvalue, once the diagonal is scaled to ones.
fn lifted(rows: Rows, share: F64) -> Rows {
  rows_by(rows.size, (i, j) => if i == j { rows[i][i] + share * rows[i][i] } else { rows[i][j] })
}

fn plus_identity(rows: Rows) -> Rows { rows_by(rows.size, (i, j) => rows[i][j] + F64(Int(i == j))) }

// Units that are powers of two change no digits.
fn in_binary_units(edit rng: Rng, rows: Rows) -> Rows {
  exponents = rows.map(_ => rng.between(-480, 480))
  rows_by(rows.size, (i, j) => rows[i][j].ldexp(exponents[i] + exponents[j]))
}

test "these matrices really are on the boundary" (seed: u32, size: MediumSize) {
  var rng = random.new(seed)
  rows = singular(edit rng, size)
  expect not exact.is_positive(rows) and exact.is_positive(lifted(rows, 1e-15))
}

// A factorization with no margin would pass about half of these.
test "a singular matrix is refused at every size" {
  size = each(sizes)
  var rng = random.new(size)
  for _ in 0..6 {
    rows = singular(edit rng, size)
    expect Matrix(rows) fails :not_positive
    expect Matrix(in_binary_units(edit rng, rows)) fails :not_positive
  }
}

test "the check's margin is the promised one at every size" {
  size = each(sizes + [600])
  var rng = random.new(size)
  rows = in_binary_units(edit rng, singular(edit rng, size))
  expect not Symmetric(lifted(rows, 0.75 * margin(size))).is_positive()
  expect Symmetric(lifted(rows, 1.25 * margin(size))).is_positive()
}

test "comparisons tell a tie from a lead and a shortfall at every size" {
  size = each(sizes)
  var rng = random.new(size)
  identity = Matrix(diagonal(List.filled(size, 1.0)))
  for _ in 0..3 {
    tied = plus_identity(singular(edit rng, size))
    expect Matrix(tied).is_at_least(identity) and not Matrix(tied).is_larger_than(identity)
    expect Matrix(lifted(tied, 2.0 * margin(size))).is_larger_than(identity)
    expect not Matrix(lifted(tied, -2.0 * margin(size))).is_at_least(identity)
  }
}

test "repair tells touching the floor from being under it at every size" {
  size = each(sizes.filter(size => size <= 100))
  var rng = random.new(size)
  touching = plus_identity(singular(edit rng, size))
  expect repair(touching, 1.0).rows() == touching

  under = lifted(touching, -2.0 * margin(size))
  repaired = repair(under, 1.0)
  expect repaired.rows() != under
  expect repaired.is_larger_than(Matrix(diagonal(List.filled(size, 1.0))))
}

// Here the margin's share of the diagonal is far more than a millionth of the floor.
test "repair forgives a thin matrix under a millionth of the floor at every size" {
  size = each(sizes.filter(size => size <= 100))
  var rng = random.new(size)
  springs = singular(edit rng, size)
  largest = springs.flat_map(row => row).max() else panic("there is an entry")
  stiffening = (each(0.25, 1e-3) / margin(size) / largest).floor()

  // These are still whole numbers, so the smallest eigenvalue is exactly 1.
  rows = plus_identity(rows_by(size, (i, j) => stiffening * springs[i][j]))
  expect repair(rows, each(1.0, 1.00000099)).rows() == rows

  floor = 1.00000101
  expect repair(rows, floor).is_larger_than(Matrix(diagonal(List.filled(size, floor))))
}
