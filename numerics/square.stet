// The dense square matrix that the numerical routines work on. It's stored column by column, and
// the routines are arranged so that their inner loops run down a column.

pub type Square { pub readonly size: Size, entries: List<F64> }

Square is Equal

pub fn Square.zero(size: Size) -> Square {
  claim result.size == size

  Square { size, entries: List.filled(size * size, 0.0) }
}

// Makes the matrix whose entries are `entry(row, column)` on and below the diagonal, and 0 above.
pub fn Square.lower(size: Size, entry: fn(Int, Int) -> F64) -> Square {
  var built = Square.zero(size)
  for column in 0..size {
    for row in column..size { built.set(row, column, entry(row, column)) }
  }

  built
}

pub inline fn Square.get(self, row: Int, column: Int) -> F64 { @entries[column * @size + row] }

pub inline fn Square.set(edit self, row: Int, column: Int, value: F64) {
  @entries[column * @size + row] = value
}
