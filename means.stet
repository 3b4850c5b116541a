part of spd

// Returns the matrix whose squared distances to the inputs add up to the least.
pub fn mean(matrices: [Matrix], method: Method = :affine_invariant) -> Matrix fails Problem {
  claim if succeeds {
    has_determinant_among(result, matrices, List.filled(matrices.size, 1.0))
  }

  weighted_mean(matrices, List.filled(matrices.size, 1.0), method)
}

// Only the weights' ratios matter, and a matrix whose weight is 0 has no effect.
pub fn weighted_mean(
  matrices: [Matrix],
  weights: [F64],
  method: Method = :affine_invariant,
) -> Matrix fails Problem {
  claim if succeeds { has_determinant_among(result, matrices, weights) }

  if matrices.is_empty() { fail :no_matrices }
  if matrices.any(matrix => matrix.size() != matrices[0].size()) { fail :different_sizes }
  if weights.size != matrices.size { fail :wrong_weight_count }
  if weights.find_where(weight => not (weight >= 0.0 and weight.is_finite())) is some(i) {
    fail :bad_weight(i)
  }

  if weights.all(weight => weight == 0.0) { fail :no_positive_weight }
  center = unchecked_mean(matrices, shares_of(weights), method)
  if not is_among(center, matrices, weights) { fail :determinant_drifted }
  center
}

// Whether the center's determinant is between those of the matrices that have any weight.
fn is_among(center: Matrix, matrices: [Matrix], weights: [F64]) -> Bool {
  require weights.size == matrices.size

  claim if result { has_determinant_among(center, matrices, weights) }

  positions = List.filled_by(matrices.size, i => i)
  positions.any(i => weights[i] > 0.0 and center.fits_volume_of(matrices[i]))
    and positions.any(i => weights[i] > 0.0 and matrices[i].fits_volume_of(center))
}

// Scales the weights to add up to 1. Dividing by the largest first keeps their sum finite.
fn shares_of(weights: [F64]) -> List<F64> {
  largest = weights.max() else panic("there is a weight")
  total = weights.sum(weight => weight / largest)
  weights.map(weight => weight / largest / total)
}

fn unchecked_mean(matrices: [Matrix], shares: [F64], method: Method) -> Matrix fails Problem {
  used = List.filled_by(matrices.size, i => i).filter(i => shares[i] > 0.0)
  if used is [only] { return matrices[only] }
  weights = used.map(i => shares[i])
  match method {
    :affine_invariant => {
      inputs = used.map(i => karcher.Input { lower: matrices[i].symmetric.lower })
      rounding = used.sum(i => shares[i] * matrices[i].log_determinant_error)
      Matrix.of_computed(karcher.mean(inputs, weights, rounding))
    }
    :log_euclidean =>
      Symmetric { lower: average.of_entries(weights, k => matrices[used[k]].log().lower) }.exp()
    :log_cholesky =>
      Matrix.of_log_factor(average.of_entries(weights, k => matrices[used[k]].log_factor()))
  }
}

spec fn has_determinant_among(center: Matrix, matrices: [Matrix], weights: [F64]) -> Bool {
  weights.size == matrices.size
    and (any i, matrix in matrices {
      weights[i] > 0.0 and lowest_log_determinant(center) <= highest_log_determinant(matrix)
    })
    and (any i, matrix in matrices {
      weights[i] > 0.0 and highest_log_determinant(center) >= lowest_log_determinant(matrix)
    })
}
