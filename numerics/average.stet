// Weighted averages, taken by halves. The rounding of a running total would grow with the number of
// points, until the mean of many matrices had a visibly different determinant.

import ../problem { Problem }
import ./square { Square }

// Merges `point(i)` for each weight, where `between(a, b, fraction)` is a point on the way from a
// to b. The weights are positive, and their sum is finite.
pub fn by_halves(
  weights: [F64],
  point: fn(Int) -> Square fails Problem,
  between: fn(Square, Square, F64) -> Square fails Problem,
) -> Square fails Problem {
  require not weights.is_empty()

  var groups = List<Group>()
  for i, weight in weights {
    var group = Group { average: point(i), weight, count: 1 }
    is_last = i == weights.size - 1
    while groups.last() is some(top) and (is_last or top.count == group.count) {
      earlier = groups.pop() else panic("there is a group on top")

      // A fraction near 0 keeps its digits, and one near 1 doesn't.
      total = earlier.weight + group.weight
      average = if earlier.weight >= group.weight {
        between(earlier.average, group.average, group.weight / total)
      } else {
        between(group.average, earlier.average, earlier.weight / total)
      }

      group = Group { average, weight: total, count: earlier.count + group.count }
    }

    groups.push(group)
  }

  (groups.pop() else panic("the last point merged every group")).average
}

// The ordinary weighted average, entry by entry.
pub fn of_entries(weights: [F64], point: fn(Int) -> Square fails Problem) -> Square fails Problem {
  by_halves(weights, point, (a, b, fraction) => a.towards(b, fraction))
}

type Group { average: Square, weight: F64, count: Int }
