// The eigenvalues of any symmetric matrix, positive or not, by the two-sided Jacobi method. It's
// slower than reducing to a tridiagonal, but doesn't let a large row swamp a small one.

import ../problem { Problem }
import ./rotation { Rotation, max_sweeps }
import ./square { Square }

// Column k of `axes` is a unit eigenvector for `values[k]`, which is infinite if it overflowed.
pub data Spectrum { axes: Square, values: List<F64> }

// The work is scaled so that its largest entry is about 2 to this power, which leaves room for an
// eigenvalue to be larger than any entry.
const top_exponent = 990

// Takes the lower triangle of a matrix whose entries are finite.
pub fn Spectrum.of(lower: Square) -> Spectrum fails Problem { diagonalize(lower, _ => 1.0) }

// The same, but fine enough to take the exponential of. That magnifies an entry which joins a large
// row to a small one, so the further apart two rows are, the less can be ignored between them.
pub fn Spectrum.for_exponential(lower: Square) -> Spectrum fails Problem {
  diagonalize(lower, gap => (-0.5 * gap).exp())
}

// An entry is treated as 0 once it's less than `share(gap)` of the rounding of the diagonal entries
// in its row and column, which are `gap` apart. The share has to be 1 where there's no gap, since a
// smaller entry can't move the diagonal, and rotating it only passes it on to other equal rows.
simd fn diagonalize(lower: Square, share: fn(F64) -> F64) -> Spectrum fails Problem {
  size = lower.size
  shift = top_exponent - lower.largest_exponent()

  // Writing along a row is ten times slower if the size is a large power of two, since the entries
  // then compete for one place in the cache. A spare row and column of zeros keeps the size odd.
  padded =
    Square.lower(size | 1, (row, column) => if row < size { lower.get(row, column) } else { 0.0 })
  var work = padded.mirrored(), axes = Square.identity(size)
  work.shift_exponents(shift)

  for _ in 0..max_sweeps {
    var is_settled = true
    for p in 0..size {
      for q in p + 1..size {
        if is_negligible(work, p, q, gap => share(gap.ldexp(-shift))) { continue }
        is_settled = false
        clear_coupling(edit work, edit axes, p, q)
      }

      work.copy_column_to_row(p)
    }

    if is_settled {
      return Spectrum { axes, values: List.filled_by(size, k => work.get(k, k).ldexp(-shift)) }
    }
  }

  fail :no_convergence
}

inline fn is_negligible(work: Square, p: Int, q: Int, share: fn(F64) -> F64) -> Bool {
  first = work.get(p, p)
  second = work.get(q, q)
  amount = work.get(q, p).abs()
  rounding = 0.5 * F64.epsilon() * first.abs().sqrt() * second.abs().sqrt()

  // The first test only saves working out the share.
  amount <= rounding and amount <= rounding * share((first - second).abs())
}

// Rotates so that the entry at (q, p) becomes 0. Row p is neither read nor kept up to date, so the
// caller restores it when it has finished with p.
inline fn clear_coupling(edit work: Square, edit axes: Square, p: Int, q: Int) {
  first = work.get(p, p)
  second = work.get(q, q)
  coupling = work.get(q, p)
  rotation = Rotation.clearing(first, second, coupling)
  axes.edit_columns(p, q, (edit a, edit b) => rotation.apply(edit a, edit b))
  work.edit_columns(p, q, (edit a, edit b) => rotation.apply(edit a, edit b))
  work.set(p, p, first - rotation.tangent * coupling)
  work.set(q, q, second + rotation.tangent * coupling)
  work.set(p, q, 0.0)
  work.set(q, p, 0.0)
  work.copy_column_to_row(q)
}
