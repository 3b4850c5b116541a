// The eigenvalues of a symmetric matrix, by reducing it to a tridiagonal and then taking QR steps.
// It's several times faster than Jacobi's method, but each eigenvalue is only as accurate as the
// largest one, so it's for matrices whose rows have been brought to like sizes.

import math
import ../problem { Problem }
import ./eigen { Spectrum }
import ./square { Square, add_multiple }

// An eigenvalue usually takes two steps, so this only stops one that rounding has sent in circles.
const max_steps = 100

// The work is scaled so that its largest entry is near 1, and anything below this is rounding.
const negligible = 0.25 * F64.epsilon()

// Takes the lower triangle, and returns the eigenvalues in no particular order.
pub fn spectrum(take lower: Square) -> Spectrum fails Problem {
  if not lower.is_finite() { fail :out_of_range }
  exponent = lower.largest_exponent()
  lower.shift_exponents(-exponent)
  var band = Band.of(lower.mirrored())
  for last in reverse 1..band.diagonal.size { band.split_off(last) }
  Spectrum { axes: band.axes, values: band.diagonal.map(value => value.ldexp(exponent)) }
}

// The matrix A T A', where A is `axes`, and T is 0 apart from its diagonal and the entries beside
// it. `couplings[k]` joins rows k and k + 1.
type Band { axes: Square, diagonal: List<F64>, couplings: List<F64> }

// Clears one column at a time by Householder's reflection, and then multiplies the reflections.
simd fn Band.of(take work: Square) -> Band {
  size = work.size
  var couplings = List<F64>(), normals = List<List<F64>>()
  for k in 1..size {
    var normal = copy work.column(k - 1)[k..]
    couplings.push(make_normal(edit normal))

    var change = List.filled(size - k, 0.0)
    for j, times in normal { add_multiple(edit change, work.column(k + j)[k..], times) }
    add_multiple(edit change, normal, -0.5 * math.dot(change, normal))
    for j in 0..size - k {
      edit column = work.column(k + j)[k..]
      add_multiple(edit column, normal, -change[j])
      add_multiple(edit column, change, -normal[j])
    }

    normals.push(normal)
  }

  var axes = Square.identity(size)
  for k in reverse 1..size {
    for j in k..size {
      edit column = axes.column(j)[k..]
      add_multiple(edit column, normals[k - 1], -math.dot(column, normals[k - 1]))
    }
  }

  Band { axes, diagonal: List.filled_by(size, k => work.get(k, k)), couplings }
}

// Replaces a vector by the v for which I - v v' leaves only its first entry, and returns that
// entry.
fn make_normal(edit vector: [F64]) -> F64 {
  length = math.dot(vector, vector).sqrt()
  if length <= negligible {
    vector.fill(0.0)
    return 0.0
  }

  reflected = -length.copysign(vector[0])
  vector[0] -= reflected
  scale = (length * vector[0].abs()).sqrt()
  for edit entry in vector { entry /= scale }
  reflected
}

// Takes steps until nothing joins row `last` to those above it, which makes it an eigenvalue.
fn Band.split_off(edit self, last: Int) fails Problem {
  for _ in 0..max_steps {
    var first = last
    while first > 0 and @is_joined(first - 1) { first -= 1 }
    if first == last { return }
    @step(first, last)
  }

  fail :no_convergence
}

// Whether rows k and k + 1 are joined by more than rounding. A coupling that's too small to show
// beside their diagonal entries would only be passed back and forth, if those are equal.
fn Band.is_joined(self, k: Int) -> Bool {
  @couplings[k].abs() > negligible + F64.epsilon() * (@diagonal[k].abs() + @diagonal[k + 1].abs())
}

// One implicit QR step with Wilkinson's shift (Golub and Van Loan, Matrix Computations, section
// 8.3). Each rotation leaves a bulge outside the band, which the next one chases down a row.
simd fn Band.step(edit self, first: Int, last: Int) {
  half_gap = 0.5 * (@diagonal[last - 1] - @diagonal[last])
  corner = @couplings[last - 1] * @couplings[last - 1]
  root = (half_gap * half_gap + corner).sqrt().copysign(half_gap)
  shift = @diagonal[last] - corner / (half_gap + root)

  var lead = @diagonal[first] - shift, bulge = @couplings[first]
  for k in first..last {
    length = lead.hypot(bulge)
    (cosine, sine) = (lead / length, bulge / length)
    if k > first { @couplings[k - 1] = length }

    turn = sine * (@diagonal[k + 1] - @diagonal[k]) + 2.0 * cosine * @couplings[k]
    @diagonal[k] += sine * turn
    @diagonal[k + 1] -= sine * turn
    @couplings[k] = cosine * turn - @couplings[k]
    lead = @couplings[k]
    if k + 1 < last {
      bulge = sine * @couplings[k + 1]
      @couplings[k + 1] *= cosine
    }

    @axes.edit_columns(k, k + 1, (edit a, edit b) => {
      for i in 0..a.size {
        x = a[i]
        y = b[i]
        a[i] = cosine * x + sine * y
        b[i] = cosine * y - sine * x
      }
    })
  }
}
