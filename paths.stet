part of spd

// The shortest path between two matrices. Making one does the work that its points share.
pub type Geodesic { pub readonly start: Matrix, pub readonly end: Matrix, route: Route }

type Route = affine_invariant(Pair) | log_euclidean(Square, Square) | log_cholesky(Square, Square)

// Returns the matrix that's a fraction of the way from `a`, at 0, to `b`, at 1.
pub fn blend(a: Matrix, b: Matrix, fraction: F64, method: Method = :affine_invariant) -> Matrix
    fails Problem {
  claim if succeeds { has_determinant_between(result, a, b) }
  claim if succeeds and fraction == 0.0 { identical(result, a) }
  claim if succeeds and fraction == 1.0 { identical(result, b) }

  path(a, b, method).at(fraction)
}

pub fn path(start: Matrix, end: Matrix, method: Method = :affine_invariant) -> Geodesic
    fails Problem {
  claim if succeeds {
    identical(result.start, start) and identical(result.end, end)
  }

  if start.size() != end.size() { fail :different_sizes }
  route: Route = match method {
    :affine_invariant => :affine_invariant(pair_of(start, end))
    :log_euclidean => :log_euclidean(start.log().lower, end.log().lower)
    :log_cholesky => :log_cholesky(start.log_factor(), end.log_factor())
  }

  Geodesic { start, end, route }
}

// Returns the matrix that's a fraction of the way along. A point beyond the ends is refused, since
// its determinant wouldn't be between theirs.
pub fn Geodesic.at(self, fraction: F64) -> Matrix fails Problem {
  claim if succeeds { has_determinant_between(result, @start, @end) }
  claim if succeeds and fraction == 0.0 { identical(result, @start) }
  claim if succeeds and fraction == 1.0 { identical(result, @end) }

  if not (0.0 <= fraction <= 1.0) { fail :bad_fraction }
  point = if fraction == 0.0 {
    @start
  } else if fraction == 1.0 {
    @end
  } else {
    @route.at(fraction)
  }

  has_swollen = not (point.fits_volume_of(@start) or point.fits_volume_of(@end))
  has_collapsed = not (@start.fits_volume_of(point) or @end.fits_volume_of(point))
  if has_swollen or has_collapsed { fail :determinant_drifted }
  point
}

fn Route.at(self, fraction: F64) -> Matrix fails Problem {
  match self {
    :affine_invariant(pair) => Matrix.of_computed(pair.factor_at(fraction).times_transpose())
    :log_euclidean(start, end) => Symmetric { lower: start.towards(end, fraction) }.exp()
    :log_cholesky(start, end) => Matrix.of_log_factor(start.towards(end, fraction))
  }
}

// Whether this matrix's determinant is no larger than the other's, within the rounding of both.
fn Matrix.fits_volume_of(self, other: Matrix) -> Bool {
  @log_determinant - @log_determinant_error <= other.log_determinant + other.log_determinant_error
}

// The claims are written in these terms, which are never compiled.

spec fn lowest_log_determinant(matrix: Matrix) -> F64 {
  matrix.log_determinant - matrix.log_determinant_error
}

spec fn highest_log_determinant(matrix: Matrix) -> F64 {
  matrix.log_determinant + matrix.log_determinant_error
}

spec fn has_determinant_between(blended: Matrix, a: Matrix, b: Matrix) -> Bool {
  (lowest_log_determinant(blended) <= highest_log_determinant(a)
      or lowest_log_determinant(blended) <= highest_log_determinant(b))
    and (highest_log_determinant(blended) >= lowest_log_determinant(a)
      or highest_log_determinant(blended) >= lowest_log_determinant(b))
}

// However thin two matrices are, "within rounding" never excuses more than a factor of e between
// their determinants. That goes for the claims on means too.
pub proof fn rounding_excuses_little(smaller: Matrix, larger: Matrix) {
  require lowest_log_determinant(smaller) <= highest_log_determinant(larger)

  claim smaller.log_determinant - 0.5 <= larger.log_determinant + 0.5
}
