// The plane rotations that both of Jacobi's methods are made of.

// A sweep rotates every pair of columns once. The methods converge quadratically and seldom need
// more than 15, so this limit only stops one that rounding has sent in circles.
pub const max_sweeps = 100

pub data Rotation { sine: F64, tangent: F64, half_tangent: F64 }

// Returns the smallest rotation that makes [[first, coupling], [coupling, second]] diagonal. It
// moves `tangent * coupling` from the first diagonal entry to the second.
pub inline fn Rotation.clearing(first: F64, second: F64, coupling: F64) -> Rotation {
  half_gap = 0.5 * (second - first)

  // Dividing the smaller by the larger keeps the square from overflowing.
  tangent = if half_gap.abs() > coupling.abs() {
    ratio = coupling / half_gap
    ratio / (1.0 + (1.0 + ratio * ratio).sqrt())
  } else {
    ratio = half_gap / coupling
    1.0 / (ratio + (1.0 + ratio * ratio).sqrt().copysign(ratio))
  }

  secant = (1.0 + tangent * tangent).sqrt()
  Rotation { sine: tangent / secant, tangent, half_tangent: tangent / (1.0 + secant) }
}

// This is Rutishauser's form, which uses the tangent of half the angle in place of the cosine. A
// cosine near 1 tends to round up, and over many rotations that would inflate the determinant.
pub inline fn Rotation.apply(self, edit first: [F64], edit second: [F64]) {
  require first.size == second.size

  for i in 0..first.size {
    x = first[i]
    y = second[i]
    first[i] = x - @sine * (y + @half_tangent * x)
    second[i] = y + @sine * (x - @half_tangent * y)
  }
}
