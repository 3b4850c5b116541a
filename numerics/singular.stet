// The axes of F F', found from the factor F by the one-sided Jacobi method. Working on F loses half
// as many digits as working on F F' would. Each step also mixes entries only within a row, so a
// small row keeps its digits however large the others are.

import math
import ../problem { Problem }
import ./rotation { Rotation, max_sweeps }
import ./square { Square, add_multiple }

// The columns of `axes` are perpendicular unit vectors, and F F' has the square of `lengths[k]` as
// its eigenvalue along column k. These are F's left singular vectors and singular values.
pub data Ellipsoid { axes: Square, lengths: List<F64> }

// The work is scaled so that its largest entry is about 2 to this power. That leaves the most room
// below it for small lengths, while sums of squares still fit.
const top_exponent = 480
const smallest_square = 1e-290

// The angle of a rotation goes with the square of the ratio of two lengths, so below about this
// ratio it can underflow.
const distant_ratio = 1e-140

pub fn Ellipsoid.of(take factor: Square) -> Ellipsoid fails Problem {
  if not factor.is_finite() { fail :out_of_range }
  shift = top_exponent - factor.largest_exponent()
  factor.shift_exponents(shift)
  separate_scales(edit factor)
  make_columns_perpendicular(edit factor)

  var lengths = List<F64>()
  for k in 0..factor.size {
    edit column = factor.column(k)
    scaled_length = math.dot(column, column).sqrt()
    for edit entry in column { entry /= scaled_length }
    length = scaled_length.ldexp(-shift)
    if not (F64.smallest_normal() <= length <= F64.max_value()) { fail :out_of_range }
    lengths.push(length)
  }

  square_up_distant_axes(edit factor, lengths)
  Ellipsoid { axes: factor, lengths }
}

pub fn Ellipsoid.log_eigenvalues(self) -> List<F64> { @lengths.map(length => 2.0 * length.ln()) }

// Reflects the rows so that the longest lies in the first column, the next in the first two, and so
// on, which leaves F F' as it was. Otherwise one huge row would make all the columns look parallel.
simd fn separate_scales(edit factor: Square) fails Problem {
  size = factor.size
  var squares = List.filled(size, 0.0), overlaps = List.filled(size, 0.0)
  var normal = List.filled(size, 0.0)
  for first in 0..size {
    squares.fill(0.0)
    for column in first..size {
      for row, entry in factor.column(column) { squares[row] += entry * entry }
    }

    longest = squares.find_max_by(square => square) else panic("there is a row")
    if squares[longest] < smallest_square { fail :out_of_range }
    move_largest_entry_first(edit factor, longest, first)
    leading = factor.get(longest, first)
    reflected = -squares[longest].sqrt().copysign(leading)

    // Householder's reflection, in a mirror whose normal is scaled to begin with 1.
    normal[first] = 1.0
    for column in first + 1..size {
      normal[column] = factor.get(longest, column) / (leading - reflected)
    }

    overlaps.fill(0.0)
    for column in first..size {
      add_multiple(edit overlaps, factor.column(column), normal[column])
    }

    strength = (leading - reflected) / reflected
    for column in first..size {
      add_multiple(edit factor.column(column), overlaps, strength * normal[column])
      factor.set(longest, column, if column == first { reflected } else { 0.0 })
    }
  }
}

// Swaps two columns so that the row's largest entry, from column `first` on, comes first. Otherwise
// the reflection would do that by subtracting, and round away a faint correlation with the row.
inline fn move_largest_entry_first(edit factor: Square, row: Int, first: Int) {
  var largest = first
  for column in first + 1..factor.size {
    if factor.get(row, column).abs() > factor.get(row, largest).abs() { largest = column }
  }

  if largest != first { factor.swap_columns(first, largest) }
}

simd fn make_columns_perpendicular(edit factor: Square) fails Problem {
  size = factor.size
  var squares = List.filled(size, 0.0)
  for _ in 0..max_sweeps {
    for k in 0..size { squares[k] = squared_length(factor.column(k)) }

    var is_settled = true
    for p in 0..size {
      for q in p + 1..size {
        overlap = math.dot(factor.column(p), factor.column(q))
        if is_negligible(overlap, factor.column(p), factor.column(q), squares[p], squares[q]) {
          continue
        }

        is_settled = false
        rotation = Rotation.clearing(squares[p], squares[q], overlap)
        factor.edit_columns(
          p,
          q,
          (edit first, edit second) => rotation.apply(edit first, edit second),
        )
        squares[p] = updated_square(squares[p], -rotation.tangent * overlap, factor.column(p))
        squares[q] = updated_square(squares[q], rotation.tangent * overlap, factor.column(q))
      }
    }

    if is_settled { return }
  }

  fail :no_convergence
}

// No rotation can make a very short column perpendicular to a very long one, and the overlap that's
// left carries the correlation of a huge row with a tiny one. Between unit vectors, it's large
// enough to subtract. The longest go first, so that each is finished before it's used.
fn square_up_distant_axes(edit axes: Square, lengths: [F64]) {
  longest = lengths.max() else panic("there is an axis")
  if lengths.all(length => length / longest >= distant_ratio) { return }

  order = List.filled_by(lengths.size, k => k).sorted_by(k => -lengths[k])
  for position, short in order {
    for long in order[..position] {
      if lengths[short] / lengths[long] >= distant_ratio { break }
      axes.add_column(short, long, -math.dot(axes.column(short), axes.column(long)), 0)
    }
  }
}

// Being perpendicular to within rounding isn't enough. Between a long column and a short one, a far
// smaller overlap can carry the correlation of a huge row with a tiny one.
inline fn is_negligible(overlap: F64, a: [F64], b: [F64], a_square: F64, b_square: F64) -> Bool {
  tolerance = 2.0 * F64(a.size).sqrt() * F64.epsilon()
  amount = overlap.abs()
  if amount > tolerance * a_square.sqrt() * b_square.sqrt() { return false }

  is_harmless = amount <= tolerance * min(a_square, b_square)
  would_angle_underflow = amount <= F64.smallest_normal() * max(a_square, b_square)
  if is_harmless or would_angle_underflow { return true }

  // What's left of larger terms that canceled is only their rounding.
  amount <= tolerance * math.sum_of_pairs(a, b, (x, y) => (x * y).abs())
}

// Measures the column afresh if the change would cancel most of the square's digits.
inline fn updated_square(square: F64, change: F64, column: [F64]) -> F64 {
  if change > -0.5 * square { square + change } else { squared_length(column) }
}

inline fn squared_length(column: [F64]) -> F64 { math.dot(column, column) }
