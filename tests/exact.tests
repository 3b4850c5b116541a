// Answers with no rounding at all, worked out in whole numbers. Nothing here calls the package.

import big { Integer }

pub type Whole = List<List<Integer>>

// Returns the matrices with every entry multiplied by one power of two, which makes them all whole.
pub fn in_whole_numbers(matrices: [List<List<F64>>]) -> List<Whole> {
  lowest = lowest_exponent(matrices)
  matrices.map(rows => rows.map(row => row.map(entry => {
    (fraction, exponent) = entry.frexp()
    digits = Integer.from_float(fraction.ldexp(53)) else panic("the entry is finite")
    digits.shl(exponent - lowest)
  })))
}

fn lowest_exponent(matrices: [List<List<F64>>]) -> Int {
  exponents = matrices.flat_map(rows => rows.flat_map(row => row.map(entry => entry.frexp().1)))
  exponents.min() else panic("there is an entry")
}

// Returns the determinant if every leading minor is positive, which is Sylvester's test for a
// positive definite matrix. This is Bareiss's elimination, whose divisions leave no remainder.
pub fn positive_determinant(take rows: Whole) -> Integer? {
  var minor = Integer.from_int(1)
  for k in 0..rows.size {
    if rows[k][k].sign() <= 0 { return none }
    for i in k + 1..rows.size {
      for j in k + 1..rows.size {
        crossed = rows[i][j].mul(rows[k][k]).sub(rows[i][k].mul(rows[k][j]))
        rows[i][j] = (crossed.div_rem_floor(minor) else panic("the minor is positive")).quotient
      }
    }

    minor = rows[k][k]
  }

  minor
}

pub fn is_positive(rows: List<List<F64>>) -> Bool {
  positive_determinant(in_whole_numbers([rows])[0]) is not none
}

// Whether a - b is positive definite.
pub fn exceeds(a: List<List<F64>>, b: List<List<F64>>) -> Bool { exceeds_when_lifted(a, b, 0.0) }

// The same, after each diagonal entry of a has grown by a share of itself. The share is rounded to
// 60 binary places.
pub fn exceeds_when_lifted(a: List<List<F64>>, b: List<List<F64>>, share: F64) -> Bool {
  whole = in_whole_numbers([a, b])
  lift = share.ldexp(60).round().to_int() else panic("the share is small")
  difference = List.filled_by(a.size, i => List.filled_by(a.size, j => {
    entry = whole[0][i][j].sub(whole[1][i][j]).shl(60)
    if i == j { entry.add(whole[0][i][i].mul_int(lift)) } else { entry }
  }))

  positive_determinant(difference) is not none
}

// Whether an entry's size is over `times / per` of the root of the size of `a` times `b`.
pub fn is_over(entry: F64, times: Int, per: Int, a: F64, b: F64) -> Bool {
  whole = in_whole_numbers([[[entry, a.abs(), b.abs()]]])[0][0]
  square = whole[0].mul(whole[0]).mul_int(per * per)
  square.sub(whole[1].mul(whole[2]).mul_int(times * times)).sign() > 0
}

// Whether one side of the diagonal is all zeros, and the other has more than noise.
pub fn has_one_triangle(rows: List<List<F64>>) -> Bool {
  places = List.filled_by(rows.size, i => List.filled_by(i, j => (i, j))).flat_map(row => row)
  sides = [places, places.map(((i, j)) => (j, i))]
  sides.any(side => side.all(((i, j)) => rows[i][j] == 0.0))
    and sides.any(
      side => side.any(((i, j)) => is_over(rows[i][j], 1, 1_000_000, rows[i][i], rows[j][j]))
    )
}

// Only the last step rounds, which takes the logarithm of the exact determinant's leading bits.
pub fn log_determinant(rows: List<List<F64>>) -> F64 {
  whole = positive_determinant(in_whole_numbers([rows])[0]) else panic("the matrix is positive")
  bits = whole.to_radix(2).size
  fraction = whole.divide_to_float(Integer.from_int(1).shl(bits)) else panic("it's below 1")
  fraction.ln() + F64(bits + (lowest_exponent([rows]) - 53) * rows.size) * F64(2).ln()
}

// The trace of the inverse, once the diagonal is scaled to ones. It's the size for a diagonal
// matrix, and grows as a tilted one gets thinner.
pub fn thinness(rows: List<List<F64>>) -> F64 {
  whole = in_whole_numbers([rows])[0]
  determinant = positive_determinant(whole) else panic("the matrix is positive")
  List
    .filled_by(rows.size, k => {
      var others = copy whole
      others.remove(k)
      for edit row in others { row.remove(k) }
      minor = positive_determinant(others) else panic("part of a positive matrix is positive")
      minor.mul(whole[k][k]).divide_to_float(determinant) else F64.infinity()
    })
    .sum()
}

expect exceeds_when_lifted([[4.0]], [[4.9]], 0.25)
  and not exceeds_when_lifted([[4.0]], [[5.0]], 0.25)

expect is_over(-3.1, 1, 2, 4.0, -9.0) and not is_over(3.0, 1, 2, 4.0, 9.0)
expect thinness([[2.0, 2.0], [2.0, 4.0]]) == 4.0
expect log_determinant([[2.0, 1.0], [1.0, 3.0]]).is_near(F64(5).ln(), 1e-15)
expect is_positive([[2.0, 1.0], [1.0, 0.5000000000000001]])
expect not is_positive([[2.0, 1.0], [1.0, 0.5]])
expect not is_positive([[-1.0, 0.0], [0.0, -1.0]])
