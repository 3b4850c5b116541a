part of spd

// A symmetric positive definite matrix.
pub type Matrix {
  pub readonly symmetric: Symmetric,
  // The determinant is given as its natural logarithm, which can't overflow.
  pub readonly log_determinant: F64,
  // How far rounding may have moved `log_determinant`. It grows as a tilted matrix gets thinner.
  pub readonly log_determinant_error: F64,
  factor: Square,
}
  claim @symmetric.is_positive()
  // The determinant rule forgives this error, so a large one would make that rule empty.
  claim @log_determinant_error <= 0.5
  // What's kept beside the entries was worked out from those entries.
  claim identical(@factor, cholesky.factor(@symmetric.lower))
  claim identical(
    (@log_determinant, @log_determinant_error),
    cholesky.log_determinant(@symmetric.lower, @factor),
  )

// The positivity check. It never passes a matrix that's singular or indefinite, and so it also
// refuses one that rounding can't tell from those. The units of the rows make no difference.
pub fn Symmetric.is_positive(self) -> Bool { cholesky.is_positive(@lower) }

pub fn Matrix.new(rows: [List<F64>]) -> Matrix fails Problem {
  claim succeeds == (is_well_formed(rows) and Symmetric(rows).is_positive())
  claim if succeeds { has_entries(result.symmetric, rows) }

  Matrix.of(Symmetric(rows))
}

pub fn Matrix.of(take symmetric: Symmetric) -> Matrix fails Problem {
  claim succeeds == (old symmetric).is_positive()
  claim if succeeds { identical(result.symmetric, old symmetric) }

  if not symmetric.is_positive() { fail :not_positive }
  factor = cholesky.factor(symmetric.lower)
  (log_determinant, log_determinant_error) = cholesky.log_determinant(symmetric.lower, factor)
  Matrix { symmetric, log_determinant, log_determinant_error, factor }
}

// Admits a result that would be positive definite in exact arithmetic. If it fails the check, then
// floats couldn't hold it, and it isn't the caller's matrix that was invalid.
fn Matrix.of_computed(take lower: Square) -> Matrix fails Problem {
  Matrix.of(Symmetric { lower }) catch _ { fail :out_of_range }
}

// The number of rows, which is also the number of columns.
pub fn Matrix.size(self) -> Size {
  claim result == @symmetric.size()

  @symmetric.size()
}

pub fn Matrix.get(self, row: Int, column: Int) -> F64 {
  require 0 <= row < @size(), 0 <= column < @size()

  claim identical(result, @symmetric.get(row, column))

  @symmetric.get(row, column)
}

pub fn Matrix.rows(self) -> List<List<F64>> {
  claim identical(result, @symmetric.rows())

  @symmetric.rows()
}

Matrix is Equal

Matrix is Shown {
  fn text(self) -> Text { "{@symmetric}" }
}
