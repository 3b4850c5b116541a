// The eigenvalues of any symmetric matrix, positive or not, by the two-sided Jacobi method. It's
// slower than reducing to a tridiagonal, but doesn't let a large row swamp a small one.

import ../problem { Problem }
import ./rotation { Rotation, max_sweeps }
import ./square { Square }

// Column k of `axes` is a unit eigenvector for `values[k]`, which is infinite if it overflowed.
pub data Spectrum { axes: Square, values: List<F64> }

// The work is scaled so that its largest entry is about 2 to this power, which leaves room for an
// eigenvalue to be larger than any entry.
const top_exponent = 990

// Takes the lower triangle of a matrix whose entries are finite. An entry is treated as 0 once
// it's less than `tolerance` times the diagonal entries in its row and column.
pub simd fn Spectrum.of(lower: Square, tolerance: F64 = 0.5 * F64.epsilon()) -> Spectrum
    fails Problem {
  size = lower.size
  shift = top_exponent - lower.largest_exponent()

  // Writing along a row is ten times slower if the size is a large power of two, since the entries
  // then compete for one place in the cache. A spare row and column of zeros keeps the size odd.
  padded =
    Square.lower(size | 1, (row, column) => if row < size { lower.get(row, column) } else { 0.0 })
  var work = padded.mirrored(), axes = Square.identity(size)
  work.shift_exponents(shift)

  for _ in 0..max_sweeps {
    var is_settled = true
    for p in 0..size {
      for q in p + 1..size {
        if clear_coupling(edit work, edit axes, p, q, tolerance) { is_settled = false }
      }

      work.copy_column_to_row(p)
    }

    if is_settled {
      return Spectrum { axes, values: List.filled_by(size, k => work.get(k, k).ldexp(-shift)) }
    }
  }

  fail :no_convergence
}

// Rotates so that the entry at (q, p) becomes 0, or returns false if it's too small to matter. Row
// p is neither read nor kept up to date, so the caller restores it when it has finished with p.
inline fn clear_coupling(
  edit work: Square,
  edit axes: Square,
  p: Int,
  q: Int,
  tolerance: F64,
) -> Bool {
  first = work.get(p, p)
  second = work.get(q, q)
  coupling = work.get(q, p)
  if coupling.abs() <= tolerance * first.abs().sqrt() * second.abs().sqrt() { return false }

  rotation = Rotation.clearing(first, second, coupling)
  axes.edit_columns(p, q, (edit a, edit b) => rotation.apply(edit a, edit b))
  work.edit_columns(p, q, (edit a, edit b) => rotation.apply(edit a, edit b))
  work.set(p, p, first - rotation.tangent * coupling)
  work.set(q, q, second + rotation.tangent * coupling)
  work.set(p, q, 0.0)
  work.set(q, p, 0.0)
  work.copy_column_to_row(q)
  true
}
