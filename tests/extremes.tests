// With entries from anywhere among the floats, an answer has to agree with the precise model. A
// call may only be refused if its inputs or its answer are near the limits of what floats can hold.

import random { Rng }
import spd { Matrix, Method, Symmetric }
import ../support/rows { Rows, rows_by }
import ./exact
import ./precise { Grid }
import ./samples {
  chained, diagonal, extreme_correlations, extreme_variances, gap, scaled_gap, spread,
}

type TinySize = Int where 2 <= it <= 4

// What's allowed for the logarithms of huge and tiny numbers, in the package and in the model.
const base_tolerance = 1e-11

// Half of these mix the very ends of the floats. The rest have variances that span up to 600 powers
// of ten, and correlations that are strong, faint or 0.
fn extreme(edit rng: Rng, size: Int) -> Matrix {
  loop {
    chain = if rng.chance(0.5) {
      chained(picks(edit rng, extreme_variances, size), picks(edit rng, extreme_correlations, size))
    } else {
      digits = picks(edit rng, [40.0, 200.0, 400.0, 600.0], 1)[0]
      choices = [1.8 * rng.float() - 0.9, rng.float(), F64(1e-60).pow(rng.float()), 0.0]
      chained(spread(edit rng, size, digits), picks(edit rng, choices, size))
    }

    var order = List.filled_by(size, i => i)
    rng.shuffle(edit order)
    rows = rows_by(size, (i, j) => chain[order[i]][order[j]])
    if Symmetric(rows).is_positive() { return Matrix(rows) }
  }
}

// Returns a matrix with about the same variances, and new correlations.
fn extreme_like(edit rng: Rng, other: Rows) -> Rows {
  loop {
    rows = chained(variances(other), other.map(_ => 1.8 * rng.float() - 0.9))
    if Symmetric(rows).is_positive() { return rows }
  }
}

fn picks(edit rng: Rng, choices: [F64], count: Int) -> List<F64> {
  List.filled_by(count, _ => choices[rng.below(choices.size)])
}

fn variances(rows: Rows) -> List<F64> { List.filled_by(rows.size, i => rows[i][i]) }

// How far a change in the last few digits of its entries can move a matrix.
fn blur(rows: Rows) -> F64 { 16.0 * F64.epsilon() * exact.thinness(rows) }

// The same for the gaps between the smallest floats, which an answer has to be rounded to.
fn grain(rows: Rows) -> F64 { variances(rows).sum(variance => 4e-323 / variance) }

// Whether the matrix isn't too thin, and its variances are within `digits` powers of ten of 1.
fn is_roomy(rows: Rows, digits: F64) -> Bool {
  variances(rows).all(variance => variance.log10().abs() < digits)
    and exact.is_positive(rows)
    and exact.thinness(rows) < 1e7
}

fn expect_right(
  work: fn() -> Matrix fails spd.Problem,
  expected: Rows,
  tolerance: F64,
  has_roomy_inputs: Bool,
) {
  actual = work().rows() catch _ {
    expect not (has_roomy_inputs and is_roomy(expected, 300.0))
    return
  }

  expect scaled_gap(actual, expected) <= base_tolerance + tolerance + grain(expected)
}

test "an extreme matrix's log determinant is right" (seed: u32, size: TinySize) {
  var rng = random.new(seed)
  matrix = extreme(edit rng, size)
  expected = exact.log_determinant(matrix.rows())
  expect matrix.log_determinant.is_near(expected, matrix.log_determinant_error)
}

test "an extreme matrix's roots and inverse are right" (seed: u32, size: TinySize) {
  var rng = random.new(seed)
  matrix = extreme(edit rng, size)
  rows = matrix.rows()
  exponent = picks(edit rng, [0.5, -0.5, -1.0, 2.0 * rng.float() - 1.0], 1)[0]
  expected = Grid.of(rows).power(exponent).rows()
  expect_right(() => matrix.power(exponent), expected, blur(rows), is_roomy(rows, 275.0))
  if exponent == -1.0 {
    expect_right(() => matrix.inverse(), expected, blur(rows), true)
  }
}

// An answer that pulls two rows further apart than they were in an input magnifies the rounding of
// their correlation, by the root of the change in their variances' ratio.
fn magnification(answer: Rows, input: Rows) -> F64 {
  growths = rows_by(input.size, (i, j) => {
    (answer[i][i].ln() - answer[j][j].ln()).abs() - (input[i][i].ln() - input[j][j].ln()).abs()
  })

  (0.5 * (growths.flat_map(row => row).max() else panic("there is an entry"))).exp()
}

test "an extreme matrix's higher powers are right" (seed: u32, size: TinySize) {
  var rng = random.new(seed)
  matrix = extreme(edit rng, size)
  rows = matrix.rows()
  exponent = each(1.0, -1.0) * (1.0 + F64(1e-3).pow(rng.float()))
  expected = Grid.of(rows).power(exponent).rows()
  tolerance = blur(rows) * magnification(expected, rows)
  is_easy = is_roomy(rows, 275.0) and tolerance < 1e-8
  expect_right(() => matrix.power(exponent), expected, tolerance, is_easy)
}

test "an extreme matrix's eigenvalues and logarithm are right" (seed: u32, size: TinySize) {
  var rng = random.new(seed)
  matrix = extreme(edit rng, size)
  rows = matrix.rows()
  (axes, log) = (matrix.axes(), matrix.log()) catch _ {
    expect not is_roomy(rows, 275.0)
    return
  }

  tolerance = base_tolerance + blur(rows)
  expect gap(log.rows(), Grid.of(rows).log().rows()) <= tolerance
  for k, value in Grid.of(rows).spectrum().0.map(value => value.to_float()).sorted() {
    expect axes[k].value.is_near(value, tolerance * value + 5e-324)
  }
}

test "an extreme exponential is right" (seed: u32, size: TinySize) {
  var rng = random.new(seed)
  logs = List.filled_by(size, _ => 1460.0 * rng.float() - 750.0)

  // A coupling fades with the gap between its rows, as it does in a logarithm, and may be far
  // fainter.
  strengths = rows_by(size, (_, _) => rng.normal() * picks(edit rng, [1.0, 100.0, 1e-9, 0.0], 1)[0])
  rows = rows_by(size, (i, j) => {
    fading = (-0.5 * (logs[i] - logs[j]).abs()).exp()
    if i == j { logs[i] } else { strengths[max(i, j)][min(i, j)] * fading }
  })

  expect_right(() => Symmetric(rows).exp(), Grid.of(rows).exp().rows(), 0.0, true)
}

test "the repair of extreme entries is the nearest matrix" (seed: u32, size: TinySize) {
  var rng = random.new(seed)
  sizes = picks(edit rng, extreme_variances, 3)
  rows = rows_by(size, (_, _) => picks(edit rng, sizes, 1)[0] * F64(rng.between(-1, 1)))
  floor = picks(edit rng, extreme_variances, 1)[0]
  if exact.has_one_triangle(rows) {
    expect spd.repair(rows, floor) fails :one_triangle
    return
  }

  average = Grid.of(rows).plus(Grid.of(rows_by(size, (i, j) => rows[j][i]))).scaled(0.5)
  repaired = spd.repair(rows, floor).rows() catch _ {
    expect (sizes + [floor]).any(x => not (1e-300 <= x <= 1e300))
    return
  }

  miss = Grid.of(repaired).plus(average.raised_to(floor).scaled(-1.0)).norm().to_float()
  expect miss <= average.scaled(1e-13).norm().to_float() + 1e-13 * floor + 4e-323
}

// A logarithm can be nearly right in every entry, and still have lost a huge row's correlation with
// a tiny one. Its exponential shows that.
test "an extreme matrix's logarithm keeps its correlations" (seed: u32, size: TinySize) {
  var rng = random.new(seed)
  matrix = extreme(edit rng, size)
  rows = matrix.rows()
  log = matrix.log() catch _ {
    expect not is_roomy(rows, 275.0)
    return
  }

  expect scaled_gap(Grid.of(log.rows()).exp().rows(), rows) <= base_tolerance + grain(rows)
  expect_right(() => log.exp(), rows, 0.0, true)
}

// Returns B in the coordinates that make A the identity.
fn relative(b: Rows, a: Rows) -> Grid { Grid.of(b).transformed(Grid.of(a).inverse_sqrt()) }

fn difference(a: Grid, b: Grid) -> F64 { a.plus(b.scaled(-1.0)).norm().to_float() }

test "the distance between extreme matrices is right" (seed: u32, size: TinySize, method: Method) {
  var rng = random.new(seed)
  a = extreme(edit rng, size).rows()
  b = extreme(edit rng, size).rows()
  actual = spd.distance(Matrix(a), Matrix(b), method) catch _ {
    expect not (is_roomy(a, 135.0) and is_roomy(b, 135.0))
    return
  }

  expected = match method {
    :affine_invariant => relative(b, a).log().norm().to_float()
    :log_euclidean => difference(Grid.of(a).log(), Grid.of(b).log())
    :log_cholesky => difference(Grid.of(a).log_factor(), Grid.of(b).log_factor())
  }

  // A Cholesky factor has the units of the rows, and so has its rounding.
  unit = if method == :log_cholesky {
    (variances(a) + variances(b)).sum(x => x.sqrt())
  } else {
    0.0
  }

  expect actual.is_near(expected, base_tolerance + (blur(a) + blur(b)) * (1.0 + unit))
}

test "the accurate blend of extreme matrices is right" (seed: u32, size: TinySize) {
  var rng = random.new(seed)
  a = extreme(edit rng, size).rows()
  b = extreme(edit rng, size).rows()
  fraction = picks(edit rng, [0.01, rng.float(), 0.99], 1)[0]
  expected = relative(b, a).power(fraction).transformed(Grid.of(a).sqrt()).rows()
  are_roomy = is_roomy(a, 135.0) and is_roomy(b, 135.0)
  expect_right(
    () => spd.blend(Matrix(a), Matrix(b), fraction),
    expected,
    blur(a) + blur(b),
    are_roomy,
  )
}

// The net pull on any matrix is at least its distance from the mean.
test "the pulls on the accurate mean of extreme matrices cancel" (seed: u32, size: TinySize) {
  var rng = random.new(seed)
  inputs = List.filled_by(3, _ => extreme(edit rng, size).rows())
  weights = [1.0, picks(edit rng, [1e-20, 0.01, 1.0], 1)[0], 2.0]
  center = spd.weighted_mean(inputs.map(rows => Matrix(rows)), weights).rows() catch _ {
    expect not inputs.all(rows => is_roomy(rows, 135.0))
    return
  }

  pulls =
    List.filled_by(3, k => relative(inputs[k], center).log().scaled(weights[k] / weights.sum()))
  rounding = inputs.sum(rows => blur(rows)) + blur(center) + grain(center) * exact.thinness(center)
  expect pulls[0].plus(pulls[1]).plus(pulls[2]).norm().to_float() <= base_tolerance + rounding
}

// Each of the faster methods averages in a flat space of its own, for a blend and a mean alike.
fn flat_average(inputs: [Rows], shares: [F64], method: Method) -> Rows {
  var sum = Grid.of(inputs[0]).scaled(0.0)
  for k, rows in inputs {
    point = if method == :log_euclidean { Grid.of(rows).log() } else { Grid.of(rows).log_factor() }
    sum = sum.plus(point.scaled(shares[k]))
  }

  (if method == :log_euclidean { sum.exp() } else { Grid.of_log_factor(sum) }).rows()
}

// A row of a Cholesky factor keeps the rounding that it had in an input, however much it shrinks.
fn shrinkage(answer: Rows, input: Rows) -> F64 {
  1.0 + List.filled_by(input.size, i => input[i][i].sqrt() / answer[i][i].sqrt()).sum()
}

test "the faster blends and means of extreme matrices are right" (seed: u32, size: TinySize) {
  var rng = random.new(seed)
  method = each(Method.log_euclidean, Method.log_cholesky)
  shares: List<F64> = if rng.chance(0.5) { [0.125, 0.875] } else { [0.25, 0.125, 0.625] }

  // Inputs in unrelated units seldom have a sharp answer, so half of the time they share theirs.
  first = extreme(edit rng, size).rows()
  are_alike = rng.chance(0.5)
  inputs = shares.map(_ => {
    if are_alike { extreme_like(edit rng, first) } else { extreme(edit rng, size).rows() }
  })

  expected = flat_average(inputs, shares, method)
  tolerance = inputs.sum(rows => {
    blur(rows)
      * if method == :log_euclidean {
        magnification(expected, rows)
      } else {
        shrinkage(expected, rows)
      }
  })

  is_easy = inputs.all(rows => is_roomy(rows, 275.0)) and tolerance < 1e-8
  matrices = inputs.map(rows => Matrix(rows))
  expect_right(() => spd.weighted_mean(matrices, shares, method), expected, tolerance, is_easy)
  if matrices is [a, b] {
    expect_right(() => spd.blend(a, b, shares[1], method), expected, tolerance, is_easy)
  }
}

test "comparisons of extreme matrices agree with exact arithmetic" (seed: u32, size: TinySize) {
  var rng = random.new(seed)
  a = extreme(edit rng, size).rows()
  other = each(extreme(edit rng, size).rows(), extreme_like(edit rng, a), a)
  share = each(1.0, 1.0 - 1e-15, 0.5, 1e-9)
  b = other.map(row => row.map(entry => share * entry))
  if not Symmetric(b).is_positive() { return }

  // Each answer is certain on one side, and may only be wrong on the other within rounding.
  is_larger = Matrix(a).is_larger_than(Matrix(b))
  is_at_least = Matrix(a).is_at_least(Matrix(b))
  if exact.exceeds(a, b) { expect is_at_least } else { expect not is_larger }
  if exact.exceeds_when_lifted(a, b, -1e-13) { expect is_larger }
  if not exact.exceeds_when_lifted(a, b, 1e-13) { expect not is_at_least }
}

test "an extreme matrix is untouched if it meets the floor, and is otherwise raised to it" (
  seed: u32,
  size: TinySize,
) {
  var rng = random.new(seed)
  rows = extreme(edit rng, size).rows()
  floor = picks(edit rng, variances(rows), 1)[0] * each(1.0, 0.5, 1e-9)
  if floor == 0.0 { return }
  floors = diagonal(List.filled(size, floor))
  if exact.exceeds(rows, floors) {
    expect spd.repair(rows, floor).rows() == rows
    return
  }

  repaired = spd.repair(rows, floor).rows() catch _ {
    expect not is_roomy(rows, 300.0)
    return
  }

  // Among the smallest floats there's no room for any headroom, so a result may touch the floor.
  if repaired == rows {
    expect exact.exceeds_when_lifted(rows, floors, 1e-13)
  } else {
    expect exact.exceeds(repaired, diagonal(List.filled(size, floor - 5e-324)))
  }
}
