// Cholesky factors, and the positivity check that's built on them. A symmetric matrix is given by
// its lower triangle.

import ./doubled
import ./square { Square, add_multiple }

// How far rounding could mislead a factorization of this size, as a share of the diagonal.
//
// A factorization that finishes is exact for a matrix whose entry (i, j) is off by at most about
// (n + 1) u sqrt(a_ii a_jj), where u is half an epsilon (Higham, Accuracy and Stability of
// Numerical Algorithms, section 10.1). Those errors add up to n (n + 1) u, and this is over twice
// as much.
pub fn margin(size: Size) -> F64 {
  claim result >= F64(size) * F64(size + 1) * F64.epsilon()

  F64(size + 1) * F64(size + 1) * F64.epsilon()
}

// The positivity check. A plain factorization passes some singular and indefinite matrices by luck
// of rounding, so this one has to finish with the margin taken off the diagonal.
pub fn is_positive(lower: Square) -> Bool { factor_shrunk(lower, margin(lower.size)) is not none }

// Whether a - b is nowhere negative, where a has passed the check. This errs the other way, by
// adding the margin, so that an exact tie can't be lost to rounding.
pub fn is_at_least(a: Square, b: Square) -> Bool {
  scales = balancing_scales(a)
  var difference = scaled(a, scales)
  for i in 0..a.size {
    difference.set(i, i, difference.get(i, i) * (1.0 + margin(a.size)))
  }

  difference.add(scaled(b, scales), -1.0)
  factor_shrunk(difference, 0.0) is not none
}

// The most of a floor that rounding may excuse. It can't be 0, since a matrix that touches its
// floor in decimals is often a little under it in floats.
const max_shortfall = 1e-6

// Whether no eigenvalue is below the floor beyond rounding, where the matrix has passed the check.
pub fn meets_floor(lower: Square, floor: F64) -> Bool {
  meets_floors(lower, List.filled(lower.size, floor))
}

// The same for the matrix's correlations. Those would be rounded, so each row gets a floor in its
// own units instead. Balancing the rows first keeps that from underflowing.
pub fn meets_correlation_floor(lower: Square, floor: F64) -> Bool {
  balanced = scaled(lower, balancing_scales(lower))
  meets_floors(balanced, List.filled_by(lower.size, i => floor * balanced.get(i, i)))
}

fn meets_floors(lower: Square, floors: [F64]) -> Bool {
  least = Square.diagonal(floors)
  if is_positive(lower.minus(least)) { return true }
  if not is_at_least(lower, least) { return false }

  // That's a tie within the margin, but a thin matrix's margin can be as large as half the floor.
  scales = balancing_scales(lower)
  lowest =
    List.filled_by(lower.size, i => floors[i] * scales[i] * scales[i] * (1.0 - max_shortfall))
  doubled.is_positive_after(scaled(lower, scales), lowest)
}

// Returns the lower triangular L for which L L' is the matrix, which has passed the check.
pub fn factor(lower: Square) -> Square {
  factor_shrunk(lower, 0.0) else panic("the positivity check leaves room for any rounding")
}

// Returns, for each row, a power of two that brings its diagonal entry near 1 when both the row and
// the column are multiplied by it. That changes no digits, and keeps the work clear of overflow.
fn balancing_scales(lower: Square) -> List<F64> {
  List.filled_by(lower.size, i => F64(1).ldexp(-lower.get(i, i).frexp().1.floor_div(2)))
}

fn scaled(lower: Square, scales: [F64]) -> Square {
  Square.lower(lower.size, (row, column) => lower.get(row, column) * scales[row] * scales[column])
}

// Factors the matrix less a share of its diagonal, or returns none if a pivot isn't positive.
pub simd fn factor_shrunk(lower: Square, shrink: F64) -> Square? {
  size = lower.size
  scales = balancing_scales(lower)
  var work = scaled(lower, scales)

  for column in 0..size {
    work.set(column, column, work.get(column, column) * (1.0 - shrink))
    for done in 0..column {
      work.add_column(column, done, -work.get(column, done), column)
    }

    // An entry that isn't finite always spoils a pivot, so this refuses those too.
    pivot = work.get(column, column)
    if not (pivot > 0.0 and pivot.is_finite()) { return none }
    root = pivot.sqrt()
    work.set(column, column, root)
    for edit entry in work.column(column)[column + 1..] { entry /= root }
  }

  for column in 0..size {
    for row in column..size { work.set(row, column, work.get(row, column) / scales[row]) }
  }

  work
}

// Returns the inverse of a factor, times `right`.
pub simd fn solve(factor: Square, take right: Square) -> Square {
  for column in 0..right.size {
    edit unknowns = right.column(column)
    for row in 0..factor.size {
      if unknowns[row] == 0.0 { continue }
      found = unknowns[row] / factor.get(row, row)
      unknowns[row] = found
      add_multiple(edit unknowns[row + 1..], factor.column(row)[row + 1..], -found)
    }
  }

  right
}

// The margin keeps every eigenvalue several times larger than its rounding, so even the thinnest
// matrix's log determinant is seldom off by 0.1. An estimate above this would only excuse swelling.
const max_log_determinant_error = 0.5

// Returns the logarithm of a matrix's determinant, and a generous estimate of how far rounding can
// move it, whether in the matrix's entries or in the work that made them.
pub fn log_determinant(lower: Square, factor: Square) -> (F64, F64) {
  claim result.1 <= max_log_determinant_error

  logs = List.filled_by(lower.size, i => 2.0 * factor.get(i, i).ln())

  // Scale the matrix to a diagonal of ones. The trace of its inverse then says how much a change in
  // the entries' last digits is magnified.
  roots = List.filled_by(lower.size, i => lower.get(i, i).sqrt())
  inverse = solve(factor, Square.diagonal(roots))
  magnification = inverse.dot(inverse) + logs.sum(log => log.abs())
  estimate = 4.0 * F64(lower.size + 1) * F64.epsilon() * magnification
  (logs.sum(), estimate.min_ignoring_nan(max_log_determinant_error))
}
