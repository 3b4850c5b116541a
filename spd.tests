// These tests break the package's insides on purpose. Those in tests/ use it as a caller would.

test "a path that strays from its ends' determinants is refused" {
  honest = path(Matrix([[1.0]]), Matrix([[2.0]]))
  stray = Matrix([[each(0.9999999999, 2.0000000001)]])
  broken = Geodesic { ..honest, route: path(stray, stray).route }
  expect broken.at(0.5) fails :determinant_drifted
}

test "a mean is only held to the determinants of the matrices that have weight" {
  matrices = [Matrix([[1.0]]), Matrix([[2.0]]), Matrix([[9.0]])]
  expect is_among(Matrix([[each(1.0, 1.5, 2.0)]]), matrices, [1.0, 1.0, 0.0])
  expect not is_among(Matrix([[each(0.9999999999, 2.0000000001)]]), matrices, [1.0, 1.0, 0.0])
}

test "the last share that decimals try leaves only the kept entries, which fit" {
  expect decimal_shrinks.last() == 1.0

  table = Symmetric([[1.0, 0.0, 1e15], [0.0, 1.0, -1e15], [1e15, -1e15, 1.0]])
  groups = Groups(each<List<List<Int>>>([], [[0, 1]]), 3)
  shrunk = table.shrunk_to_fit(groups, each(5e-324, 1.0), 2)
  expect shrunk.rows() == [[1.0, 0.0, 0.0], [0.0, 1.0, 0.0], [0.0, 0.0, 1.0]]
}
