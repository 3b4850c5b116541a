part of spd

// An eigenvalue, and a unit eigenvector whose sign is arbitrary.
pub data Axis { value: F64, direction: List<F64> }

// Returns the principal axes, from the smallest eigenvalue to the largest.
pub fn Matrix.axes(self) -> List<Axis> fails Problem {
  ellipsoid = Ellipsoid.of(@factor)
  var axes = List<Axis>()
  for k, length in ellipsoid.lengths {
    value = length * length
    if value == 0.0 or not value.is_finite() { fail :out_of_range }
    axes.push(Axis { value, direction: copy ellipsoid.axes.column(k) })
  }

  axes.sort_by(axis => axis.value)
  axes
}

// Returns the positive definite matrix whose square is this one.
pub fn Matrix.sqrt(self) -> Matrix fails Problem { @power(0.5) }

pub fn Matrix.root(self, degree: Int) -> Matrix fails Problem {
  if degree < 1 { fail :bad_exponent }
  @power(1.0 / F64(degree))
}

// Raises each eigenvalue to a power, and keeps the axes.
pub fn Matrix.power(self, exponent: F64) -> Matrix fails Problem {
  if not exponent.is_finite() { fail :bad_exponent }
  if exponent == 0.0 { return Matrix.of_computed(Square.identity(@size())) }
  if exponent == 1.0 { return self }

  // A power is ruled by its longest axes, and an ellipsoid knows its longest ones best. So a
  // negative power is taken as a positive power of the inverse.
  ellipsoid = Ellipsoid.of(if exponent > 0.0 { @factor } else { @inverse_factor() })
  values = ellipsoid.lengths.map(length => length.pow(2.0 * exponent.abs()))
  Matrix.of_computed(ellipsoid.axes.outer_sum(values))
}

pub fn Matrix.inverse(self) -> Matrix fails Problem {
  Matrix.of_computed(@inverse_factor().times_transpose())
}

// Returns the symmetric matrix whose exponential is this one.
pub fn Matrix.log(self) -> Symmetric fails Problem {
  ellipsoid = Ellipsoid.of(@factor)
  Symmetric { lower: ellipsoid.axes.outer_sum(ellipsoid.log_eigenvalues()) }
}

pub fn Symmetric.exp(self) -> Matrix fails Problem {
  spectrum = Spectrum.for_exponential(@lower)
  Matrix.of_computed(spectrum.axes.outer_sum(spectrum.values.map(value => value.exp())))
}

fn Matrix.inverse_factor(self) -> Square {
  cholesky.solve(@factor, Square.identity(@size())).transposed()
}
