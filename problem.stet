// Why a call failed. Rows, columns and positions in a list count from 0.
pub type Problem =
  | empty
  | not_square
  | not_finite(Position)
  | not_symmetric(Position)
  | not_positive
  | different_sizes
  | bad_exponent
  | bad_fraction
  | no_matrices
  | wrong_weight_count
  | bad_weight(Int)
  | no_positive_weight
  | bad_floor
  | bad_correlation_floor
  | bad_decimals
  | one_triangle
  | bad_variance(Int)
  | bad_correlation(Position)
  | no_such_row(Int)
  | repeated_row(Int)
  | unkeepable_group(Int)
  | too_far(Position)
  | out_of_range
  | no_convergence
  | determinant_drifted

pub data Position { row: Int, column: Int }

Problem is Shown {
  fn text(self) -> Text {
    match self {
      :empty => "a matrix needs at least one row"
      :not_square => "each row must have as many entries as there are rows"
      :not_finite(at) => "the entry at row {at.row}, column {at.column} isn't finite"
      :not_symmetric(at) =>
        "the entry at row {at.row}, column {at.column} differs from its mirror image (see `repair`)"
      :not_positive => "the matrix isn't positive definite, or is too close to singular to tell"
      :different_sizes => "the matrices must all be the same size"
      :bad_exponent => "an exponent must be finite, and a root's degree must be at least 1"
      :bad_fraction => "a fraction of a path must be from 0 to 1"
      :no_matrices => "a mean needs at least one matrix"
      :wrong_weight_count => "there must be one weight for each matrix"
      :bad_weight(i) => "weight {i} is negative or isn't finite"
      :no_positive_weight => "at least one weight must be above 0"
      :bad_floor => "a floor must be finite and above 0"
      :bad_correlation_floor => "a floor for correlations must be above 0 and at most 1"
      :bad_decimals => "a number of decimals must be from 0 to 12"
      :one_triangle => "only one side of the diagonal has entries, so fill in the other triangle"
      :bad_variance(row) => "the diagonal entry of row {row} must be above 0"
      :bad_correlation(at) =>
        "the correlation at row {at.row}, column {at.column} is outside -2 to 2, "
          + "and may mark a missing value"
      :no_such_row(row) => "a trusted group names row {row}, which the matrix doesn't have"
      :repeated_row(row) => "row {row} appears twice among the trusted groups"
      :unkeepable_group(i) =>
        "group {i} can't be kept, since its own correlations break the floor or are too thin"
      :too_far(at) =>
        "rounding takes the correlation at row {at.row}, column {at.column} too far, over 0.1 "
          + "from the unrounded answer's, so ask for more decimals, or leave them out"
      :out_of_range => "the work needs a matrix that's too large, small or thin for 64-bit floats"
      :no_convergence => "the iteration didn't settle on an answer"
      :determinant_drifted => "rounding took the blend's determinant outside those of its inputs"
    }
  }
}
