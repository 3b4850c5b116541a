part of spd

// The geometry that distances, paths and means are taken in. None of them swells a determinant.
pub type Method =
  // The accurate one. Its answers don't depend on the units or on any other choice of coordinates.
  | affine_invariant
  // Treats logarithms as ordinary points, so a mean needs no iteration. Its answers don't change
  // under rotation, and equal the accurate ones for matrices that share their axes.
  | log_euclidean
  // Treats Cholesky factors, with the logarithms of their diagonals, as ordinary points. It's much
  // the fastest, but its answers depend on the order and the directions of the coordinates.
  | log_cholesky

// Distances can only be compared if they were taken by the same method.
pub fn distance(a: Matrix, b: Matrix, method: Method = :affine_invariant) -> F64 fails Problem {
  if a.size() != b.size() { fail :different_sizes }
  match method {
    :affine_invariant => pair_of(a, b).log_ratios().sum(log => log * log).sqrt()
    :log_euclidean => a.log().distance_to(b.log())
    :log_cholesky => a.log_factor().minus(b.log_factor()).norm()
  }
}

// The root of the sum of the squared differences between the entries. Between logarithms that's the
// log-Euclidean distance, so to compare many matrices, take the logarithm of each just once.
pub fn Symmetric.distance_to(self, other: Symmetric) -> F64 fails Problem {
  if @size() != other.size() { fail :different_sizes }
  length = @lower.minus(other.lower).mirrored().norm()
  if not length.is_finite() { fail :out_of_range }
  length
}

fn pair_of(a: Matrix, b: Matrix) -> Pair fails Problem {
  Pair.of(a.symmetric.lower, b.symmetric.lower)
}

// The matrix as a point of the log-Cholesky geometry.
fn Matrix.log_factor(self) -> Square {
  var point = copy @factor
  for i in 0..point.size { point.set(i, i, point.get(i, i).ln()) }
  point
}

fn Matrix.of_log_factor(take point: Square) -> Matrix fails Problem {
  for i in 0..point.size { point.set(i, i, point.get(i, i).exp()) }
  Matrix.of_computed(point.times_transpose())
}
