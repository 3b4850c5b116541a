// The affine-invariant mean, or Karcher mean: the matrix whose weighted squared distances to the
// inputs add up to the least. It's found by Newton's method, since the usual fixed-point iteration
// crawls or diverges when the inputs are thin and point different ways.
//
// A move is a symmetric matrix Z, which takes the guess L L' to L exp(Z) L'. Its norm is the
// distance moved.

import ../problem { Problem }
import ./average
import ./cholesky
import ./eigen { Spectrum }
import ./pair { Pair }
import ./square { Square }

// The lower triangle of a matrix that has passed the positivity check.
pub data Input { lower: read Square }

// Each of these is far more than convergence takes, and only stops a search that has gone astray.
const max_moves = 200
const max_halvings = 30
const max_gradient_steps = 200

// A move this short leaves an error of about its square, which is lost in rounding.
const final_move = 1e-8

// Takes positive weights that add up to 1, and returns the mean's lower triangle. `rounding` is how
// far rounding may have moved the inputs, and so how near the mean it's worth trying to get.
pub fn mean(inputs: [Input], weights: [F64], rounding: F64) -> Square fails Problem {
  // Blending in pairs is exact for two inputs, and gives the right determinant for any number.
  start = average.by_halves(
    weights,
    i => inputs[i].lower,
    (a, b, fraction) => {
      blended = Pair.of(a, b).factor_at(fraction).times_transpose()
      if not cholesky.is_positive(blended) { fail Problem.out_of_range }
      blended
    },
  )

  if inputs.size <= 2 { return start }
  var guess = Guess.at(start, inputs, weights)
  for _ in 0..max_moves {
    move = guess.newton_move(weights)
    length = move.norm()
    if length <= final_move { return guess.moved(move, 1.0) }

    is_within_rounding = length <= rounding
    tries = if is_within_rounding { 1 } else { max_halvings }
    guess = guess.improved(move, tries, inputs, weights) else {
      if is_within_rounding { return guess.lower }
      break
    }
  }

  fail :no_convergence
}

type Guess {
  lower: Square,
  factor: Square,
  // The move that would reach each input.
  pulls: List<Spectrum>,
  // Their weighted average, which is zero at the mean.
  net_pull: Square,
}

fn Guess.at(take lower: Square, inputs: [Input], weights: [F64]) -> Guess fails Problem {
  factor = cholesky.factor(lower)
  pulls = inputs.map(input => {
    pair = Pair.of(lower, input.lower)
    Spectrum { axes: cholesky.solve(factor, pair.basis()), values: pair.log_ratios() }
  })

  net_pull = average.of_entries(weights, i => pulls[i].axes.outer_sum(pulls[i].values)).mirrored()
  Guess { lower, factor, pulls, net_pull }
}

fn Guess.moved(self, move: Square, share: F64) -> Square fails Problem {
  spectrum = Spectrum.of(move)
  axes = @factor.times(spectrum.axes)
  axes.with_scaled_columns(k => (0.5 * share * spectrum.values[k]).exp()).times_transpose()
}

// Tries the whole move, then half of it and so on, until the net pull falls by at least half as
// much as it would if the space were flat.
fn Guess.improved(self, move: Square, tries: Int, inputs: [Input], weights: [F64]) -> Guess?
    fails Problem {
  for halvings in 0..tries {
    share = F64(1).ldexp(-halvings)
    lower = @moved(move, share)
    if not cholesky.is_positive(lower) { continue }
    next = Guess.at(lower, inputs, weights)
    if next.net_pull.norm() < (1.0 - 0.5 * share) * @net_pull.norm() { return next }
  }

  none
}

// Solves for the move whose resistance equals the net pull, by conjugate gradients. A rough answer
// will do while the pull is strong.
fn Guess.newton_move(self, weights: [F64]) -> Square {
  var move = Square.zero(@lower.size), residual = copy @net_pull, direction = copy @net_pull
  var square = residual.dot(residual)
  goal = max(square * min(square, 1e-4), F64.epsilon() * F64.epsilon())
  for _ in 0..max_gradient_steps {
    if square <= goal { break }
    resisted = @resistance(direction, weights)
    step = square / direction.dot(resisted)
    move.add(direction, step)
    residual.add(resisted, -step)
    next_square = residual.dot(residual)
    direction = direction.with_scaled_columns(_ => next_square / square)
    direction.add(residual, 1.0)
    square = next_square
  }

  move
}

// How much the net pull falls for a small move, which is the Hessian applied to that move.
fn Guess.resistance(self, move: Square, weights: [F64]) -> Square {
  var total = Square.zero(move.size)
  for i, pull in @pulls {
    back = pull.axes.transposed()
    along_axes = back.times(move).times(pull.axes)
    resisted = Square.lower(move.size, (j, k) => {
      along_axes.get(j, k) * stiffness(pull.values[j] - pull.values[k])
    })

    total.add(pull.axes.times(resisted.mirrored()).times(back), weights[i])
  }

  total
}

// The space curves in the plane of two axes, and more so the further apart their logarithms are.
fn stiffness(gap: F64) -> F64 {
  if gap == 0.0 { 1.0 } else { 0.5 * gap / (0.5 * gap).tanh() }
}
