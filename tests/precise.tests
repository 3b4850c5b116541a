// A slow, plain model of the package: the textbook formulas, in numbers that can't overflow and
// have more digits than all the floats span. Nothing here calls the package.

import big { Integer }
import ../support/rows { Rows }

// One matrix over another can have eigenvalues that span 4,200 bits.
const precision = 4608

// The number `digits` times 2 to the power of `exponent`.
pub type Number { digits: Integer, exponent: Int }

pub fn Number.of(x: F64) -> Number {
  (fraction, exponent) = x.frexp()
  rounded(Integer.from_float(fraction.ldexp(53)) else panic("it's finite"), exponent - 53)
}

// Every number but 0 has the same count of bits, so the larger exponent has the larger magnitude.
fn rounded(digits: Integer, exponent: Int) -> Number {
  if digits.is_zero() { return Number { digits, exponent: -1_000_000_000 } }
  extra = digits.magnitude.bit_length() - precision
  kept = if extra > 0 { digits.magnitude.shr(extra) } else { digits.magnitude.shl(-extra) }
  Number {
    digits: Integer.from_sign_and_magnitude(digits.negative, kept),
    exponent: exponent + extra,
  }
}

fn Number.plus(self, other: Number) -> Number {
  (high, low) = if @exponent >= other.exponent { (self, other) } else { (other, self) }
  gap = high.exponent - low.exponent
  if gap > precision { high } else { rounded(high.digits.shl(gap).add(low.digits), low.exponent) }
}

fn Number.minus(self, other: Number) -> Number {
  @plus(Number { digits: other.digits.neg(), exponent: other.exponent })
}

fn Number.times(self, other: Number) -> Number {
  rounded(@digits.mul(other.digits), @exponent + other.exponent)
}

fn Number.over(self, other: Number) -> Number {
  division = @digits.shl(precision).div_rem_truncated(other.digits) else panic("it isn't 0")
  rounded(division.quotient, @exponent - precision - other.exponent)
}

fn Number.sqrt(self) -> Number {
  shift = precision + @exponent.floor_mod(2)
  rounded(@digits.magnitude.shl(shift).sqrt().to_integer(), (@exponent - shift) / 2)
}

pub fn Number.to_float(self) -> F64 { @fraction().ldexp(@exponent + precision) }

fn Number.fraction(self) -> F64 {
  (@digits.shr(precision - 64).to_float() else panic("it has 64 bits")).ldexp(-64)
}

// These two are only good to about 1e-13. That's enough for an eigenvalue, since an error there
// only stretches the matrix along its own axes.
pub fn Number.ln(self) -> F64 { @fraction().ln() + F64(@exponent + precision) * F64(2).ln() }

pub fn Number.exp_of(x: F64) -> Number {
  doublings = (x / F64(2).ln()).round().to_int() else panic("it's finite")
  rest = Number.of((x - F64(doublings) * F64(2).ln()).exp())
  rounded(rest.digits, rest.exponent + doublings)
}

pub type Grid { entries: List<List<Number>> }

pub fn Grid.of(rows: Rows) -> Grid { grid_by(rows.size, (i, j) => Number.of(rows[i][j])) }

fn grid_by(size: Int, entry: fn(Int, Int) -> Number) -> Grid {
  Grid { entries: List.filled_by(size, i => List.filled_by(size, j => entry(i, j))) }
}

pub fn Grid.rows(self) -> Rows { @entries.map(row => row.map(entry => entry.to_float())) }

pub fn Grid.plus(self, other: Grid) -> Grid {
  grid_by(@entries.size, (i, j) => @entries[i][j].plus(other.entries[i][j]))
}

pub fn Grid.scaled(self, by: F64) -> Grid {
  grid_by(@entries.size, (i, j) => @entries[i][j].times(Number.of(by)))
}

pub fn Grid.times(self, other: Grid) -> Grid {
  grid_by(@entries.size, (i, j) => {
    var sum = Number.of(0.0)
    for k, entry in @entries[i] { sum = sum.plus(entry.times(other.entries[k][j])) }
    sum
  })
}

fn Grid.transposed(self) -> Grid { grid_by(@entries.size, (i, j) => @entries[j][i]) }

// Returns `by` times this matrix times the transpose of `by`.
pub fn Grid.transformed(self, by: Grid) -> Grid { by.times(self).times(by.transposed()) }

// Returns the eigenvalues of a symmetric matrix, and its eigenvectors as columns, by Jacobi's
// method.
pub fn Grid.spectrum(self) -> (List<Number>, Grid) {
  size = @entries.size
  one = Number.of(1.0)
  var work = copy @entries, axes = grid_by(size, (i, j) => Number.of(F64(Int(i == j)))).entries
  var is_settled = false
  while not is_settled {
    is_settled = true
    for p in 0..size {
      for q in p + 1..size {
        (first, second, coupling) = (copy work[p][p], copy work[q][q], copy work[p][q])
        is_lost = coupling.exponent <= max(first.exponent, second.exponent) - precision
        if is_lost or coupling.digits.is_zero() { continue }
        is_settled = false
        gap = second.minus(first).over(coupling.plus(coupling))
        root = gap.times(gap).plus(one).sqrt()
        tangent = one.over(if gap.digits.negative { gap.minus(root) } else { gap.plus(root) })
        cosine = one.over(tangent.times(tangent).plus(one).sqrt())
        rotate_columns(edit axes, p, q, cosine, tangent)
        rotate_columns(edit work, p, q, cosine, tangent)
        work = Grid { entries: work }.transposed().entries
        rotate_columns(edit work, p, q, cosine, tangent)
        work[p][q] = Number.of(0.0)
        work[q][p] = Number.of(0.0)
      }
    }
  }

  (List.filled_by(size, k => work[k][k]), Grid { entries: axes })
}

fn rotate_columns(edit rows: List<List<Number>>, p: Int, q: Int, cosine: Number, tangent: Number) {
  for edit row in rows {
    first = row[p].minus(tangent.times(row[q])).times(cosine)
    row[q] = row[q].plus(tangent.times(row[p])).times(cosine)
    row[p] = first
  }
}

// Applies a function to each eigenvalue, and keeps the axes.
pub fn Grid.mapped(self, change: fn(Number) -> Number) -> Grid {
  (values, axes) = @spectrum()
  changed = grid_by(values.size, (i, j) => if i == j { change(values[i]) } else { Number.of(0.0) })
  changed.transformed(axes)
}

pub fn Grid.power(self, exponent: F64) -> Grid { @mapped(x => Number.exp_of(exponent * x.ln())) }
pub fn Grid.log(self) -> Grid { @mapped(x => Number.of(x.ln())) }
pub fn Grid.exp(self) -> Grid { @mapped(x => Number.exp_of(x.to_float())) }

// These two keep every digit, so that one undoes the other.
pub fn Grid.sqrt(self) -> Grid { @mapped(x => x.sqrt()) }
pub fn Grid.inverse_sqrt(self) -> Grid { @mapped(x => Number.of(1.0).over(x.sqrt())) }

pub fn Grid.raised_to(self, floor: F64) -> Grid {
  @mapped(x => if x.minus(Number.of(floor)).digits.negative { Number.of(floor) } else { x })
}

// The root of the sum of the squared entries.
pub fn Grid.norm(self) -> Number {
  var sum = Number.of(0.0)
  for row in @entries {
    for entry in row { sum = sum.plus(entry.times(entry)) }
  }

  sum.sqrt()
}

// The Cholesky factor, with the logarithms of its diagonal.
pub fn Grid.log_factor(self) -> Grid {
  var factor = @scaled(0.0).entries
  for j in 0..factor.size {
    for i in j..factor.size {
      var rest = copy @entries[i][j]
      for k in 0..j { rest = rest.minus(factor[i][k].times(factor[j][k])) }
      factor[i][j] = if i == j { rest.sqrt() } else { rest.over(factor[j][j]) }
    }
  }

  grid_by(factor.size, (i, j) => if i == j { Number.of(factor[i][i].ln()) } else { factor[i][j] })
}

pub fn Grid.of_log_factor(point: Grid) -> Grid {
  factor = grid_by(point.entries.size, (i, j) => {
    if i == j { Number.exp_of(point.entries[i][i].to_float()) } else { point.entries[i][j] }
  })

  factor.times(factor.transposed())
}

test "the model keeps what floats would lose" {
  lopsided = Grid.of([[1e-300, 0.5], [0.5, 1e300]])
  inverse = lopsided.power(-1.0).rows()
  expect (inverse[0][0] * 0.75e-300).is_near(1.0, 1e-12)
    and inverse[0][1].is_near(-2.0 / 3.0, 1e-12)
  expect lopsided.log().exp().rows()[0][1].is_near(0.5, 1e-12)
  expect Grid.of_log_factor(lopsided.log_factor()).rows()[0][1].is_near(0.5, 1e-12)
  expect Grid.of([[1.0, 2.0], [2.0, 1.0]]).raised_to(1.0).rows() == [[2.0, 1.0], [1.0, 2.0]]
  expect Grid.of([[3.0, 0.0], [0.0, -4.0]]).norm().to_float() == 5.0
}
