// Averages two long, thin ellipses in each way, walks from one to the other, and mends a table of
// correlations that contradict each other.

import math
import spd { Matrix, Method }

// Describes a 2 by 2 covariance as its ellipse, whose radii are the roots of the eigenvalues.
fn describe(name: Str, matrix: Matrix) {
  axes = matrix.axes()
  long = axes[1].value.sqrt()
  short = axes[0].value.sqrt()
  angle = axes[1].direction[1].atan2(axes[1].direction[0]).to_degrees().floor_mod(180.0)
  shape = "{long.to_fixed(2)} by {short.to_fixed(2)}, at {angle.to_fixed(1)} degrees"
  area = math.pi * long * short
  Console.print("{name.pad_end(18)}{shape.pad_end(32)}area {area.to_fixed(2)}")
}

fn main() {
  level = Matrix([[9.0, 0.0], [0.0, 0.25]])
  tilted = Matrix([[4.625, 4.375], [4.375, 4.625]])
  describe("level", level)
  describe("tilted", tilted)

  Console.print("\nTheir average:")
  entrywise =
    List.filled_by(2, i => List.filled_by(2, j => (level.get(i, j) + tilted.get(i, j)) / 2.0))
  describe("entry by entry", Matrix(entrywise))
  for method in Method.all { describe(method.name, spd.blend(level, tilted, 0.5, method)) }

  Console.print("\nThe path between them, which is {spd.distance(level, tilted).to_fixed(2)} long:")
  path = spd.path(level, tilted)
  for percent in 0..=100 by 25 { describe("{percent}%", path.at(F64(percent) / 100.0)) }

  Console.print("\nCorrelations of 0.9, 0.9 and -0.9, repaired to a floor of 0.01:")
  repaired = spd.repair([[1.0, 0.9, 0.9], [0.9, 1.0, -0.9], [0.9, -0.9, 1.0]], 0.01)
  for row in repaired.rows() {
    Console.print(row.map(entry => entry.to_fixed(2).pad_start(6)).join(""))
  }
}
