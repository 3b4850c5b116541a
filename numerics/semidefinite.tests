import random

type Rows = Int where 2 <= it <= 12

test "it finds an answer that was chosen first" (seed: u32, size: Rows) {
  var rng = random.new(seed)
  draws = List.filled_by(size, _ => List.filled_by(size, _ => rng.normal()))
  axes = Spectrum.of(Square.lower(size, (i, j) => draws[i][j])).axes

  // X and S lie along different axes, so X is the answer for a target of X - S.
  rank = rng.between(1, size)
  room = each(1.0, 1e-3)
  answer = axes.outer_sum(List.filled_by(size, k => if k < rank { room } else { 0.0 }))
  push = axes.outer_sum(List.filled_by(size, k => if k < rank { 0.0 } else { rng.float() }))
  goal = Goal {
    target: answer.minus(push).mirrored(),
    diagonal: List.filled_by(size, i => answer.get(i, i)),
    groups: Groups([], size),
  }

  expect goal.solve().minus(answer).norm() < 5e-7
}

test "a thin direction is correlated as far as it can be" {
  thin = each(0.1, 1e-3, 1e-5, 1e-12)
  target = Square.lower(3, (i, j) => if i == 2 and j == 1 { 2.0 } else { 0.0 }).mirrored()
  answer = Goal { target, diagonal: [2.0, 1.0, thin], groups: Groups([[0, 2]], 3) }.solve()
  expect answer.get(2, 1).is_near(thin.sqrt(), 5e-7)
  expect answer.get(1, 0).abs() < 5e-7
}

test "an answer is only at rest once it has stayed put for half of the steps" {
  var rest = Rest { answer: Square.zero(100), since: 0 }
  expect not rest.has_lasted(Square.identity(100), 500)
  expect not rest.has_lasted(Square.identity(100), 999)
  expect rest.has_lasted(Square.identity(100), 1000)
  expect not rest.has_lasted(Square.zero(100), 5000)
}
