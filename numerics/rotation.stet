// The plane rotations that both of Jacobi's methods are made of.

// A sweep rotates every pair of columns once. The methods converge quadratically and seldom need
// more than 15, so this limit only stops one that rounding has sent in circles.
pub const max_sweeps = 100

pub data Rotation { cosine: F64, sine: F64, tangent: F64 }

// Returns the smallest rotation that makes [[first, coupling], [coupling, second]] diagonal. It
// moves `tangent * coupling` from the first diagonal entry to the second.
pub inline fn Rotation.clearing(first: F64, second: F64, coupling: F64) -> Rotation {
  half_gap = 0.5 * (second - first)

  // Dividing the smaller by the larger keeps the square from overflowing.
  tangent = if half_gap.abs() > coupling.abs() {
    ratio = coupling / half_gap
    ratio / (1.0 + (1.0 + ratio * ratio).sqrt())
  } else {
    ratio = half_gap / coupling
    1.0 / (ratio + (1.0 + ratio * ratio).sqrt().copysign(ratio))
  }

  cosine = 1.0 / (1.0 + tangent * tangent).sqrt()
  Rotation { cosine, sine: cosine * tangent, tangent }
}

pub inline fn Rotation.apply(self, edit first: [F64], edit second: [F64]) {
  require first.size == second.size

  for i in 0..first.size {
    x = first[i]
    y = second[i]
    first[i] = @cosine * x - @sine * y
    second[i] = @sine * x + @cosine * y
  }
}
