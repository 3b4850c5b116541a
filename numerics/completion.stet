// The nearest correlations that meet a floor, given those within some groups of rows.
//
// Taking the floor off the diagonal has to leave a semidefinite matrix. Along a group's own axes,
// its part of that is diagonal. An axis with nothing above the floor can't be correlated with
// anything, so it's left out of the search, which would never settle otherwise.

import ../problem { Problem }
import ./cholesky
import ./eigen { Spectrum }
import ./groups { Groups }
import ./semidefinite { Goal }
import ./square { Square }
import ./units { Units }

pub type Completion {
  // The groups' own axes, and the answer along them.
  axes: Square,
  answer: Square,
  // The place of the group that has the smallest eigenvalue, unless that's a row in no group.
  pub readonly thinnest_group: Int?,
}

// Takes the lower triangle of a table, in its own units.
pub fn Completion.of(lower: Square, groups: Groups, floor: F64) -> Completion fails Problem {
  given = Units.of(lower).correlations(lower)
  size = given.size

  // Jacobi's method never mixes separate groups, so axis k lies within the group of row k.
  own = Spectrum.of(groups.kept_part(given))

  // The aim is a little high, since those eigenvalues are rounded.
  aim = max(floor, cholesky.margin(size)) + 16.0 * F64(size) * F64.epsilon()
  order = List.filled_by(size, k => k).sorted_by(k => -own.values[k])
  roomy = order.filter(k => own.values[k] > aim)
  turned = own.axes.transposed().times(given.mirrored()).times(own.axes)
  goal = Goal {
    target: Square.lower(roomy.size, (i, j) => turned.get(roomy[i], roomy[j])).mirrored(),
    diagonal: roomy.map(k => own.values[k] - aim),
    groups: groups.among(roomy),
  }

  found = goal.solve()
  var answer = Square.zero(size)
  for j in 0..roomy.size {
    for i in j + 1..roomy.size {
      answer.set(roomy[i], roomy[j], found.get(i, j))
      answer.set(roomy[j], roomy[i], found.get(i, j))
    }
  }

  Completion { axes: own.axes, answer, thinnest_group: groups.place_of(order[size - 1]) }
}

// Returns the correlations less a share of themselves. Only those that join different groups mean
// anything. The share comes off first, so that each share is rounded differently all the way.
pub fn Completion.shrunk(self, share: F64) -> Square {
  @axes.times(@answer.with_scaled_columns(_ => 1.0 - share)).times(@axes.transposed())
}
