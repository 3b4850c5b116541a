part of spd

// Whether this matrix is larger than the other in every direction. It's only true if that's
// certain, so it's false where rounding can't tell them apart in some direction. Often neither is
// larger.
pub fn Matrix.is_larger_than(self, other: Matrix) -> Bool fails Problem {
  if @size() != other.size() { fail :different_sizes }
  cholesky.is_positive(@symmetric.lower.minus(other.symmetric.lower))
}

// Whether this matrix is at least as large as the other in every direction. It's only false if
// that's certain, so a shortfall the size of a rounding error counts as a tie.
pub fn Matrix.is_at_least(self, other: Matrix) -> Bool fails Problem {
  if @size() != other.size() { fail :different_sizes }
  cholesky.is_at_least(@symmetric.lower, other.symmetric.lower)
}
