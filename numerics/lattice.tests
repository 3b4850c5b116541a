// Rows 0 and 1 are a group, and row 2 has the given entries with them.
fn lattice_of(within: F64, first: F64, second: F64) -> Lattice? {
  rows: List<List<F64>> = [[1.0], [within, 1.0], [first, second, 1.0]]
  Lattice.of(Square.lower(3, (i, j) => rows[i][j]), Groups([[0, 1]], 3), 0.1)
}

test "entries with twin rows are rounded alike, even on different sides of a tie" {
  twins = lattice_of(0.8999, 0.3449, 0.3451) else panic("they're twins")
  rounded = twins.rounded_together(1.0, 2)
  expect rounded.get(2, 0).is_near(rounded.get(2, 1), 1e-15)
  expect rounded.get(2, 0).is_near(0.345, 0.0051)
}

expect lattice_of(0.4, 0.3, 0.2) is none
