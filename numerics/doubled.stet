// A test of positivity with twice a float's digits, for what the ordinary check is too coarse for.

import ./square { Square }

// Whether the matrix is positive definite once `shifts` is taken off its diagonal. It's given by
// its lower triangle, with a diagonal near 1. The answer can only be wrong if the smallest
// eigenvalue is within about 1e-31 of 0, times the square of the size.
pub fn is_positive_after(lower: Square, shifts: [F64]) -> Bool {
  require shifts.size == lower.size

  var rows = List.filled_by(lower.size, i => {
    List.filled_by(i + 1, j => sum_of(lower.get(i, j), if i == j { -shifts[i] } else { 0.0 }))
  })

  // Eliminates the last row each time. The matrix is positive definite if every pivot is positive.
  while rows.pop() is some(last) {
    pivot = last[rows.size]
    if not (pivot.high > 0.0) { return false }
    for i, edit row in rows {
      multiple = last[i].over(pivot)
      for j, edit entry in row { entry = entry.minus(multiple.times(last[j])) }
    }
  }

  true
}

// The number `high + low`, where `low` is what rounding it to `high` loses.
data Doubled { high: F64, low: F64 }

// Knuth's sum, which is exact.
inline fn sum_of(a: F64, b: F64) -> Doubled {
  high = a + b
  from_b = high - a
  Doubled { high, low: (a - (high - from_b)) + (b - from_b) }
}

inline fn Doubled.minus(self, other: Doubled) -> Doubled {
  leading = sum_of(@high, -other.high)
  sum_of(leading.high, leading.low + (@low - other.low))
}

inline fn Doubled.times(self, other: Doubled) -> Doubled {
  leading = @high * other.high
  lost = @high.mul_add(other.high, -leading)
  sum_of(leading, lost + (@high * other.low + @low * other.high))
}

inline fn Doubled.over(self, other: Doubled) -> Doubled {
  leading = @high / other.high
  rest = @minus(other.times(Doubled { high: leading, low: 0.0 }))
  sum_of(leading, rest.high / other.high)
}
