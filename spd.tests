// These tests break the package's insides on purpose. Those in tests/ use it as a caller would.

test "a path that strays from its ends' determinants is refused" {
  honest = path(Matrix([[1.0]]), Matrix([[2.0]]))
  stray = Matrix([[each(0.9999999999, 2.0000000001)]])
  broken = Geodesic { ..honest, route: path(stray, stray).route }
  expect broken.at(0.5) fails :determinant_drifted
}
