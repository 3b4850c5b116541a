// The positive semidefinite matrix X that's nearest to a target, among those that are a given
// diagonal within each group of rows.
//
// At the answer, X minus the target equals a semidefinite matrix S outside the groups, and X S = 0.
// S is how hard the answer is pushed to stay semidefinite. Douglas and Rachford's splitting finds
// both, as the positive and negative parts of one matrix. It crawls unless they're of like sizes,
// and a thin group needs a huge push, so each stage first stretches the groups to balance them.

import math
import ../problem { Problem }
import ./anderson
import ./eigen { Spectrum }
import ./groups { Groups }
import ./square { Square }
import ./tridiagonal

// `target` has both its triangles. The diagonal is positive, and the search is quickest if its
// largest entries come first.
pub data Goal { target: Square, diagonal: List<F64>, groups: Groups }

// Each is half of what README.md promises, which leaves the rest for rounding the answer.
const fine_tolerance = 5e-7
const thin_tolerance = 5e-4

// A group is thin if it has a diagonal entry below this. It's a little under README.md's 0.01, so
// that rounding never loosens the tolerance.
const thin_diagonal = 0.0099

// Hardly any search takes a thousand steps, so this only stops one that has gone astray.
const max_steps = 20_000

// These were found by trial, and only affect the speed. The first is how heavily X and S weigh
// against the distance to the target. The second is the share of S, off its diagonal, that the
// stretch follows. It leaves some out, since S turns during a stage.
const stiffness = 0.1
const followed_share = 0.9

// Returns the answer's lower triangle. It's semidefinite and has the groups' diagonal, apart from
// rounding, and each entry is within the tolerance, however the groups' axes are then turned.
pub fn Goal.solve(self) -> Square fails Problem {
  size = @target.size
  is_thin = @has_thin_group()
  tolerance = if is_thin { thin_tolerance } else { fine_tolerance }

  // No entry can be larger than the diagonal's, so then zeros are near enough.
  if @diagonal.all(entry => entry <= fine_tolerance) { return Square.diagonal(@diagonal) }

  roots = Square.diagonal(@diagonal.map(entry => entry.sqrt()))
  var guess = Guess { answer: roots, push: Square.zero(size) }
  var usual_push = Square.zero(size), push_weight = 1.0
  var steps = 0, rest = Rest { answer: Square.diagonal(@diagonal), since: 0 }
  while steps < max_steps {
    count = min(4 + steps, 20 + steps / 8)
    frame = Frame.balancing(self, usual_push, push_weight)
    end = anderson.iterate(frame.point_at(guess), count, point => frame.step_from(point, @groups))
    guess = frame.guess_at(end)
    steps += count

    factor = @fitted(guess.answer)
    answer = factor.times_transpose()
    if @error_bound(factor, guess.push) <= tolerance { return answer }
    if is_thin and rest.has_lasted(answer, steps) { return answer }

    // The stretch follows an average, since following each stage's S can make the two swing
    // forever.
    usual_push = usual_push.towards(guess.push.times_transpose(), 0.5)
    push_weight = reweighted(push_weight, frame.step_from(end, @groups), @groups)
  }

  fail :no_convergence
}

fn Goal.has_thin_group(self) -> Bool {
  for row, entry in @diagonal {
    if entry < thin_diagonal and not @groups.is_alone(row) { return true }
  }

  false
}

// Where the answer has stayed, and since which step.
type Rest { answer: Square, since: Int }

// With thin groups the error bound can lag far behind the answer. So that's also taken once it has
// stayed put for half of the steps so far. A small matrix is watched for longer, since its steps
// are cheap, and a drift in its few entries adds up to less.
fn Rest.has_lasted(edit self, answer: Square, steps: Int) -> Bool {
  if not (answer.minus(@answer).norm() <= thin_tolerance) { self = Rest { answer, since: steps } }
  steps - @since >= max(@since, 100 + 10_000 / answer.size)
}

// A large S can hide a faint pull towards the target. If that's nearly all that's left of the step,
// S should count for less, until the groups' own entries are what lags.
fn reweighted(push_weight: F64, step: Square, groups: Groups) -> F64 {
  grouped = groups.kept_part(step).mirrored()
  lag = step.dot(step) / grouped.dot(grouped)
  if lag > 30.0 { return push_weight / 2.5 }
  if lag < 4.0 { min(push_weight * 2.5, 1.0) } else { push_weight }
}

// Factors of X and S, each of which is its factor times the transpose.
data Guess { answer: Square, push: Square }

// Adjusts a factor of X to give the groups their diagonal, by making the rows in each group
// perpendicular and of the right lengths. A row with no direction of its own becomes 0, which
// stands for one that's perpendicular to all the others.
simd fn Goal.fitted(self, factor: Square) -> Square {
  var rows = factor.transposed()
  for i in 0..rows.size {
    before = math.dot(rows.column(i), rows.column(i))

    // The second pass removes what the first one's rounding left.
    for _ in 0..2 {
      for j in 0..i {
        if not @groups.keeps(j, i) { continue }
        rows.add_column(i, j, -math.dot(rows.column(i), rows.column(j)), 0)
      }
    }

    after = math.dot(rows.column(i), rows.column(i))
    scale = if after > F64.epsilon() * before { 1.0 / after.sqrt() } else { 0.0 }
    for edit entry in rows.column(i) { entry *= scale }
  }

  rows.with_scaled_columns(i => @diagonal[i].sqrt()).transposed()
}

// How far any entry of a fitted X can be from the true answer's. Half the squared distance to that
// is at most the duality gap, whatever S is, and each entry counts twice in it.
fn Goal.error_bound(self, factor: Square, push_factor: Square) -> F64 {
  answer = factor.times_transpose()
  push = push_factor.times_transpose()

  // This is the sum of X times S, entry by entry, in a form that doesn't cancel.
  overlaps = factor.transposed().times(push_factor)
  var gap = overlaps.dot(overlaps)
  for j in 0..answer.size {
    if answer.get(j, j) == 0.0 { gap += @diagonal[j] * push.get(j, j) }
    for i in j + 1..answer.size {
      if @groups.keeps(i, j) { continue }

      // An entry gains most by moving as far as its slope, but the diagonal may not leave it room.
      slope = (answer.get(i, j) - @target.get(i, j) - push.get(i, j)).abs()
      move = min(slope, (@diagonal[i] * @diagonal[j]).sqrt() + answer.get(i, j).abs())
      gap += move * (2.0 * slope - move)
    }
  }

  gap.sqrt()
}

// Coordinates in which X is divided by `stretches` along `axes`, and S is multiplied by them. Each
// axis lies within its row's group, so the distance to the target is still a sum over entries.
type Frame {
  axes: Square,
  stretches: List<F64>,
  // The target, along the axes but not stretched.
  target: Square,
  // What X has to be within the groups, in these coordinates.
  kept: Square,
}

// Finds the K for which K (S + X) K is a multiple of X within each group, and stretches by its
// root. Jacobi's method keeps the digits of a thin direction, and never mixes separate groups.
fn Frame.balancing(goal: Goal, push: Square, push_weight: F64) -> Frame fails Problem {
  roots = goal.diagonal.map(entry => entry.sqrt())
  load = Spectrum.of(Square.lower(roots.size, (i, j) => {
    pushed = if goal.groups.keeps(i, j) { push_weight * push.get(i, j) } else { 0.0 }
    entry = if i == j { pushed + goal.diagonal[i] } else { followed_share * pushed }
    stiffness * entry * roots[i] * roots[j]
  }))

  inverse_roots = load.values.map(value => 1.0 / value.sqrt())
  balance = Spectrum.of(Square.diagonal(roots).times(load.axes).outer_sum(inverse_roots))
  stretches = balance.values.map(value => value.sqrt())
  shrink = balance.axes.with_scaled_columns(k => 1.0 / stretches[k]).transposed()
  Frame {
    axes: balance.axes,
    stretches,
    target: balance.axes.transposed().times(goal.target).times(balance.axes),
    kept: shrink.outer_sum(goal.diagonal),
  }
}

fn Frame.stretched_axes(self, power: Int) -> Square {
  @axes.with_scaled_columns(k => @stretches[k].powi(power))
}

// A point is X - S, in the frame's coordinates.
fn Frame.point_at(self, guess: Guess) -> Square {
  answer = @stretched_axes(-1).transposed().times(guess.answer)
  push = @stretched_axes(1).transposed().times(guess.push)
  answer.times_transpose().minus(push.times_transpose()).mirrored()
}

fn Frame.guess_at(self, point: Square) -> Guess fails Problem {
  spectrum = tridiagonal.spectrum(point)
  answer = spectrum.axes.with_scaled_columns(k => max(spectrum.values[k], 0.0).sqrt())
  push = spectrum.axes.with_scaled_columns(k => max(-spectrum.values[k], 0.0).sqrt())
  Guess { answer: @stretched_axes(1).times(answer), push: @stretched_axes(-1).times(push) }
}

// The step from X to the matrix that has the groups' entries, and elsewhere best compromises
// between the target and X + S.
fn Frame.step_from(self, point: Square, groups: Groups) -> Square fails Problem {
  spectrum = tridiagonal.spectrum(point)
  answer = spectrum.axes.outer_sum(spectrum.values.map(value => max(value, 0.0)))
  step = Square.lower(point.size, (i, j) => {
    entry = answer.get(i, j)
    if groups.keeps(i, j) { return @kept.get(i, j) - entry }
    stretch = @stretches[i] * @stretches[j]
    push = entry - point.get(i, j)
    (stretch * (@target.get(i, j) - stretch * entry) + push) / (stretch * stretch + 1.0)
  })

  step.mirrored()
}
