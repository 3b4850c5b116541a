// Times each operation at several sizes. Its argument, if it has one, is a single size to time.

import math
import random { Rng }
import spd { Matrix, Method }

// The covariance of twice as many random samples as it has rows.
fn random_rows(edit rng: Rng, size: Int) -> List<List<F64>> {
  samples = List.filled_by(size, _ => List.filled_by(2 * size, _ => rng.normal()))
  samples.map(a => samples.map(b => math.dot(a, b) / F64(2 * size)))
}

// The work returns a number from its answer, so that it can't be optimized away.
fn report(name: Str, work: fn() -> F64 fails spd.Problem) {
  start = Clock.monotonic()
  var calls = 0, total = 0.0
  while calls == 0 or Clock.monotonic() - start < 200ms {
    batch = max(calls, 1)
    for _ in 0..batch { total += work() }
    calls += batch
  }

  micros = (Clock.monotonic() - start).float_seconds() * 1e6 / F64(calls)
  Console.print("  {name.pad_end(30)}{micros.to_fixed(2).pad_start(14)} us  ({total / F64(calls)})")
}

fn time_size(size: Int) {
  Console.print("{size} by {size}")
  var rng = random.new(1)
  matrices = List.filled_by(10, _ => Matrix(random_rows(edit rng, size)))
  a = matrices[0]
  b = matrices[1]
  rows = a.rows()
  report("check", () => Matrix(rows).get(0, 0))
  report("sqrt", () => a.sqrt().get(0, 0))
  report("repair", () => spd.repair(rows, 2.0).get(0, 0))
  report("repair_correlations", () => spd.repair_correlations(rows, 0.9).get(0, size - 1))
  for method in Method.all {
    report("distance, {method.name}", () => spd.distance(a, b, method))
    report("blend, {method.name}", () => spd.blend(a, b, 0.3, method).get(0, 0))
    report("mean of 10, {method.name}", () => spd.mean(matrices, method).get(0, 0))
  }
}

fn main() -> u8 {
  match Env.args() {
    [] => for size in [3, 30, 200] { time_size(size) }
    [word] if word.to_int() is some(size) and size >= 1 => time_size(size)
    else => {
      Log.line("usage: bench [SIZE]")
      return 2
    }
  }

  0
}
