// Each diagonal entry closes this share of its gap to 1 in a plain step.
const rates = [0.5, 0.1, 0.01, 0.001]

fn creep(point: Square) -> Square {
  Square.diagonal(List.filled_by(4, k => rates[k] * (1.0 - point.get(k, k))))
}

test "what would take thousands of plain steps takes ten" {
  expect iterate(Square.zero(4), 10, point => creep(point)).minus(Square.identity(4)).norm() < 1e-9
}

test "the answer stays where it is" {
  expect iterate(Square.identity(4), 50, point => creep(point)) == Square.identity(4)
}

// The step hardly changes at first, so a jump goes far past the answer, where it's longer.
test "a jump that overshoots is taken back" {
  end = iterate(Square.diagonal([-20.0]), 60, point => {
    x = point.get(0, 0)
    Square.diagonal([if x < 0.0 { -x / (1.0 - x) } else { -x }])
  })

  expect end.get(0, 0).abs() < 1e-12
}
