// Anderson's acceleration, for an iteration that creeps towards its answer. It remembers how the
// step has changed from point to point, and jumps to where that says the step would be shortest.

import ../problem { Problem }
import ./square { Square }

// More would cost memory, and hardly saves any steps.
const max_trends = 24

// A change in the step that's under this share of the step is too much rounding to follow.
const faintest_trend = 1e-7

// Moving the destination by `in_destination` goes with changing the step by `in_step`, which has a
// norm of 1 and is perpendicular to those of the other trends.
data Trend { in_step: Square, in_destination: Square }

// Takes about `count` steps from a point, and returns where it gets to. The plain iteration adds
// `step_from(point)` to the point, and has to be one whose steps never get longer.
pub fn iterate(point: Square, count: Int, step_from: fn(Square) -> Square fails Problem) -> Square
    fails Problem {
  var step = step_from(point), destination = copy point, trends = List<Trend>()
  destination.add(step, 1.0)
  for _ in 1..count {
    var next = copy destination
    for trend in trends { next.add(trend.in_destination, -step.dot(trend.in_step)) }
    next_step = step_from(next)

    // A jump that does worse than a plain step could is taken back.
    if not trends.is_empty() and next_step.dot(next_step) > step.dot(step) {
      trends.clear()
      continue
    }

    next.add(next_step, 1.0)
    change = Trend { in_step: next_step.minus(step), in_destination: next.minus(destination) }
    remember(edit trends, change, faintest_trend * next_step.dot(next_step).sqrt())
    step = next_step
    destination = next
  }

  destination
}

// Keeps what's new in a change. If nothing is, the same jump would only be made again, so it
// forgets everything.
fn remember(edit trends: List<Trend>, take change: Trend, faintest: F64) {
  if trends.size == max_trends { trends.clear() }
  for trend in trends {
    overlap = change.in_step.dot(trend.in_step)
    change.in_step.add(trend.in_step, -overlap)
    change.in_destination.add(trend.in_destination, -overlap)
  }

  length = change.in_step.dot(change.in_step).sqrt()
  if length > faintest {
    trends.push(Trend {
      in_step: change.in_step.with_scaled_columns(_ => 1.0 / length),
      in_destination: change.in_destination.with_scaled_columns(_ => 1.0 / length),
    })
  } else {
    trends.clear()
  }
}
