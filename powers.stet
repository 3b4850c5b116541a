part of spd

// An eigenvalue, and a unit eigenvector whose sign is arbitrary.
pub data Axis { value: F64, direction: List<F64> }

// Returns the principal axes, from the smallest eigenvalue to the largest.
pub fn Matrix.axes(self) -> List<Axis> fails Problem {
  ellipsoid = Ellipsoid.of(@factor)
  var axes = List<Axis>()
  for k, length in ellipsoid.lengths {
    value = length * length
    if value == 0.0 or not value.is_finite() { fail :out_of_range }
    axes.push(Axis { value, direction: copy ellipsoid.axes.column(k) })
  }

  axes.sort_by(axis => axis.value)
  axes
}
