import spd { Position, Symmetric }

test "a symmetric matrix gives back the entries that it was made from" {
  matrix = Symmetric([[1.0, -2.0, 3.0], [-2.0, 0.0, 5.0], [3.0, 5.0, -6.0]])
  expect matrix.size() == 3
  expect matrix.get(0, 2) == 3.0 and matrix.get(2, 1) == 5.0
  expect matrix.rows() == [[1.0, -2.0, 3.0], [-2.0, 0.0, 5.0], [3.0, 5.0, -6.0]]
  expect "{matrix}" == "[[1, -2, 3], [-2, 0, 5], [3, 5, -6]]"
}

test "rows of the wrong shape are refused" {
  expect Symmetric([]) fails :empty
  expect Symmetric([[1.0, 0.0]]) fails :not_square
  expect Symmetric([[1.0, 0.0], [0.0]]) fails :not_square
}

test "an entry that isn't finite is refused, on either side of the diagonal" {
  bad = each(F64.nan(), F64.infinity(), -F64.infinity())
  expect Symmetric([[1.0, bad], [0.0, 1.0]]) fails :not_finite(Position { row: 0, column: 1 })
  expect Symmetric([[1.0, 0.0], [bad, 1.0]]) fails :not_finite(Position { row: 1, column: 0 })
}

test "sides that differ in the last bit are refused" {
  expect Symmetric([[1.0, 0.3], [0.1 + 0.2, 1.0]]) fails :not_symmetric(Position {
    row: 1,
    column: 0,
  })
}

test "a refusal says where the trouble is" {
  message = "{Symmetric([[1.0, F64.nan()], [0.0, 1.0]])}" catch problem { "{problem}" }
  expect message == "the entry at row 0, column 1 isn't finite"
}
