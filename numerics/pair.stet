// Two positive definite matrices, A and B, seen in the coordinates that make A the identity and B
// diagonal. All of the affine-invariant geometry is simple there.

import ../problem { Problem }
import ./cholesky
import ./singular { Ellipsoid }
import ./square { Square }

pub type Pair {
  // Row i of the work is row `order[i]` of the matrices.
  order: List<Int>,
  factor_of_a: Square,
  // B, in the coordinates that A's factor makes.
  ellipsoid: Ellipsoid,
}

// Takes the lower triangles of two matrices that have passed the positivity check.
pub fn Pair.of(a: Square, b: Square) -> Pair fails Problem {
  require a.size == b.size

  // Solving with A's factor adds each row to those below it. With the rows where B is relatively
  // smallest on top, a large row never swamps a small one.
  var order = List.filled_by(a.size, i => i)
  order.sort_by(i => b.get(i, i).frexp().1 - a.get(i, i).frexp().1)
  factor_of_a = cholesky.factor(reordered(a, order))
  ellipsoid = Ellipsoid.of(cholesky.solve(factor_of_a, cholesky.factor(reordered(b, order))))
  Pair { order, factor_of_a, ellipsoid }
}

// The logarithms of the eigenvalues of B over A.
pub fn Pair.log_ratios(self) -> List<F64> { @ellipsoid.log_eigenvalues() }

// Returns a factor F of the matrix F F' that's a fraction of the way from A to B.
pub fn Pair.factor_at(self, fraction: F64) -> Square {
  // Stretching comes first, or a tiny row's share of a long axis could underflow before it grew.
  @in_original_coordinates(
    @ellipsoid.axes.with_scaled_columns(k => @ellipsoid.lengths[k].pow(fraction))
  )
}

// Returns the factor of A whose columns only have to be stretched to make it a factor of B.
pub fn Pair.basis(self) -> Square { @in_original_coordinates(@ellipsoid.axes) }

fn Pair.in_original_coordinates(self, columns: Square) -> Square {
  in_work_order = @factor_of_a.times(columns)
  var restored = Square.zero(in_work_order.size)
  for column in 0..restored.size {
    for i, row in @order { restored.set(row, column, in_work_order.get(i, column)) }
  }

  restored
}

fn reordered(lower: Square, order: [Int]) -> Square {
  Square.lower(lower.size, (i, j) => lower.get(max(order[i], order[j]), min(order[i], order[j])))
}
