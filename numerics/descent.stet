// Moves a table of decimals closer to a target, in steps that keep its decimals and its floor.
//
// Taking the floor off the correlations leaves a positive definite matrix, which is the slack. A
// step is taken if it lowers the squared distance, less a weight times the logarithm of the slack's
// determinant. That weight keeps the first entries from using up room that later ones need more,
// and it fades as the table gets closer.

import random
import ./cholesky
import ./decimal { Places }
import ./groups { Groups }
import ./square { Square, add_multiple }
import ./units { Units }

// These were found by trial. The weight first fades slowly, while the entries make room for each
// other, and then quickly, so that they use up what's left.
pub const sweeps = 72
const fading = List.filled_by(sweeps, k => F64(0.93).powi(k) * F64(0.25).powi(max(k - 60, 0)))
const tries_per_group = 8

pub type Descent {
  // This is in the rows' own units, and has both its triangles.
  pub readonly table: Square,
  // The correlations to approach.
  target: Square,
  units: Units,
  groups: Groups,
  floor: F64,
  places: Places,
}

// Takes lower triangles, of which `start` meets the floor. The groups' entries are never moved.
pub fn Descent.new(
  start: Square,
  target: Square,
  groups: Groups,
  floor: F64,
  places: Places,
) -> Descent {
  units = Units.of(start)
  Descent {
    table: start.mirrored(),
    target: units.correlations(target).mirrored(),
    units,
    groups,
    floor,
    places,
  }
}

fn Descent.correlations(self) -> Square { @units.correlations(@table).mirrored() }

// The sum of the squared differences between the table's correlations and the target's.
pub fn Descent.squared_distance(self) -> F64 {
  gaps = @correlations().minus(@target)
  gaps.dot(gaps)
}

// Gives each entry a chance to move. Rounding can mislead it about the floor, so the caller has to
// check the table afterwards.
pub simd fn Descent.sweep(edit self, number: Int) {
  size = @table.size
  var inverse = @inverse_of_slack() else return
  weight = @squared_distance() / F64(size) * fading[number]
  partition = @groups.partition()
  var rng = random.new(number)  // The seed is fixed, so a table always gets the same answer.
  for index in 0..size {
    var row = Row.taken_from(inverse, index)
    for group in partition {
      if group.size == 1 or @groups.keeps(group[0], index) { continue }
      for _ in 0..tries_per_group { @move_group(edit row, group, rng.float().powi(2), weight) }
    }

    for column in 0..size {
      if not @groups.keeps(column, index) { @move_entry(edit row, column, weight) }
    }

    inverse = row.put_back()
  }
}

// The floor is lowered by the margin that its test forgives, or else a group that touches it would
// leave no inverse.
fn Descent.inverse_of_slack(self) -> Square? {
  size = @table.size
  lowest = Square.diagonal(List.filled(size, @floor - cholesky.margin(size)))
  factor = try cholesky.factor_shrunk(@correlations().minus(lowest), 0.0)
  cholesky.solve(factor, Square.identity(size)).transposed().times_transpose().mirrored()
}

// A thin group only allows a row's entries with it to move in step, and only some roundings of that
// fit. So this moves them all a share of the way to the target, and is tried with many shares.
fn Descent.move_group(edit self, edit row: Row, group: [Int], share: F64, weight: F64) {
  moved = group.map(column => {
    entry = @table.get(row.index, column)
    target = @units.to_entry(@target.get(row.index, column), row.index, column)
    decimal.round(entry + share * (target - entry), @places)
  })

  _ = @try_move(edit row, group, moved, weight)
}

// Takes Newton's step for one entry, or as much of it as helps.
fn Descent.move_entry(edit self, edit row: Row, column: Int, weight: F64) {
  unit = @units.to_entry(1.0, row.index, column)
  entry = @table.get(row.index, column)
  pull = row.loads[column] / row.room
  slope = entry / unit - @target.get(row.index, column) + weight * pull
  curve = 1.0 + weight * (row.others.get(column, column) / row.room + 2.0 * pull * pull)

  var step = -slope / curve
  while step.is_finite() and step.abs() > F64.epsilon() {
    moved = decimal.round(entry + step * unit, @places)
    if moved == entry or @try_move(edit row, [column], [moved], weight) { return }
    step /= 2.0
  }
}

// Gives some of a row's entries new values, if that helps, and returns whether it did.
simd fn Descent.try_move(
  edit self,
  edit row: Row,
  columns: [Int],
  values: [F64],
  weight: F64,
) -> Bool {
  i = row.index
  steps = List.filled_by(columns.size, k => {
    @units.to_correlation(values[k] - @table.get(i, columns[k]), i, columns[k])
  })

  var room = row.room, further = 0.0
  for k, j in columns {
    gap = @units.to_correlation(@table.get(i, j), i, j) - @target.get(i, j)
    further += steps[k] * (2.0 * gap + steps[k])
    room -= 2.0 * steps[k] * row.loads[j]
    for l, other in columns { room -= steps[k] * steps[l] * row.others.get(other, j) }
  }

  if not (room > 0.0 and further < weight * (room / row.room).ln()) { return false }
  row.room = room
  for k, j in columns {
    add_multiple(edit row.loads, row.others.column(j), steps[k])
    @table.set(i, j, values[k])
    @table.set(j, i, values[k])
  }

  true
}

// One row of the slack, set against all the others.
type Row {
  index: Int,
  // The inverse of the slack without this row, which leaves zeros in its place.
  others: Square,
  // That inverse times the row, with -1 in its own place.
  loads: List<F64>,
  // How much the row's diagonal entry has to spare. The determinant is in proportion to this.
  room: F64,
}

fn Row.taken_from(take inverse: Square, index: Int) -> Row {
  room = 1.0 / inverse.get(index, index)
  loads = inverse.column(index).map(entry => -entry * room)
  add_outer(edit inverse, loads, -1.0 / room)
  Row { index, others: inverse, loads, room }
}

// Returns the inverse of the whole slack.
fn Row.put_back(take self) -> Square {
  add_outer(edit @others, @loads, 1.0 / @room)
  @others
}

simd fn add_outer(edit square: Square, vector: [F64], times: F64) {
  for j, entry in vector { add_multiple(edit square.column(j), vector, times * entry) }
}
