// The dense square matrix that the numerical routines work on. It's stored column by column, and
// the routines are arranged so that their inner loops run down a column.

import math

pub type Square { pub readonly size: Size, entries: List<F64> }
  claim @entries.size == @size * @size

Square is Equal

pub fn Square.zero(size: Size) -> Square {
  claim result.size == size

  Square { size, entries: List.filled(size * size, 0.0) }
}

// Makes the matrix whose entries are `entry(row, column)` on and below the diagonal, and 0 above.
pub fn Square.lower(size: Size, entry: fn(Int, Int) -> F64) -> Square {
  claim result.size == size
  claim every j in 0..size {
    every i in j..size { identical(result.get(i, j), entry(i, j)) }
  }

  var built = Square.zero(size)
  for column in 0..size {
    invariant built.size == size
    invariant every j in 0..column {
      every i in j..size { identical(built.get(i, j), entry(i, j)) }
    }

    for row in column..size {
      invariant built.size == size
      invariant every j in 0..column {
        every i in j..size { identical(built.get(i, j), entry(i, j)) }
      }

      invariant every i in column..row { identical(built.get(i, column), entry(i, column)) }

      built.set(row, column, entry(row, column))
    }
  }

  built
}

pub fn Square.diagonal(values: [F64]) -> Square {
  Square.lower(values.size, (row, column) => if row == column { values[row] } else { 0.0 })
}

pub fn Square.identity(size: Size) -> Square { Square.diagonal(List.filled(size, 1.0)) }

pub inline fn Square.get(self, row: Int, column: Int) -> F64 { @entries[column * @size + row] }

pub inline fn Square.set(edit self, row: Int, column: Int, value: F64) {
  @entries[column * @size + row] = value
}

pub inline fn Square.column(self, column: Int) -> edit [F64] { @entries.chunk(column, @size) }

pub fn Square.is_finite(self) -> Bool { @entries.all(entry => entry.is_finite()) }

// The binary exponent of the entry that's furthest from 0.
pub fn Square.largest_exponent(self) -> Int {
  var largest = 0.0
  for entry in @entries { largest = max(largest, entry.abs()) }
  largest.frexp().1
}

// Multiplies every entry by 2 to the power of `shift`, which changes none of its digits.
pub fn Square.shift_exponents(edit self, shift: Int) {
  for edit entry in @entries { entry = entry.ldexp(shift) }
}

pub fn Square.transposed(self) -> Square {
  var flipped = Square.zero(@size)
  for column in 0..@size {
    for row, entry in @column(column) { flipped.set(column, row, entry) }
  }

  flipped
}

// Returns the whole symmetric matrix, given its lower triangle.
pub fn Square.mirrored(take self) -> Square {
  for column in 0..@size {
    for row in 0..column { @set(row, column, @get(column, row)) }
  }

  self
}

pub inline fn Square.copy_column_to_row(edit self, index: Int) {
  for other in 0..@size { @set(index, other, @get(other, index)) }
}

// Returns the lower triangle of the sum of `weights[k]` c c', over each column c. If the columns
// are eigenvectors, that's the matrix which has the weights as its eigenvalues.
pub simd fn Square.outer_sum(self, weights: [F64]) -> Square {
  require weights.size == @size

  var sum = Square.zero(@size)
  for column in 0..@size {
    for k, weight in weights {
      times = weight * @get(column, k)
      add_multiple(edit sum.column(column)[column..], @column(k)[column..], times)
    }
  }

  sum
}

// Returns the lower triangle of this matrix times its transpose.
pub fn Square.times_transpose(self) -> Square { @outer_sum(List.filled(@size, 1.0)) }

// The sum of the products of the two matrices' entries.
pub fn Square.dot(self, other: Square) -> F64 { math.dot(@entries, other.entries) }

// The root of the sum of the squared entries, with no overflow or underflow on the way.
pub fn Square.norm(self) -> F64 {
  exponent = @largest_exponent()
  math.sum_of(@entries, entry => entry.ldexp(-exponent).powi(2)).sqrt().ldexp(exponent)
}

// Adds a multiple of another matrix.
pub fn Square.add(edit self, other: Square, times: F64) {
  add_multiple(edit @entries, other.entries, times)
}

pub fn Square.minus(take self, other: Square) -> Square {
  @add(other, -1.0)
  self
}

// Returns the point that's a fraction of the way along the straight line to `other`.
pub fn Square.towards(self, other: Square, fraction: F64) -> Square {
  var point = Square.zero(@size)
  point.add(self, 1.0 - fraction)
  point.add(other, fraction)
  point
}

pub simd fn Square.times(self, other: Square) -> Square {
  var product = Square.zero(@size)
  for column in 0..@size {
    for k, times in other.column(column) {
      add_multiple(edit product.column(column), @column(k), times)
    }
  }

  product
}

// Multiplies column k by `scale(k)`.
pub fn Square.with_scaled_columns(take self, scale: fn(Int) -> F64) -> Square {
  for k in 0..@size {
    times = scale(k)
    for edit entry in @column(k) { entry *= times }
  }

  self
}

// Adds a multiple of one column to another, from `first_row` down.
pub inline fn Square.add_column(edit self, target: Int, source: Int, times: F64, first_row: Int) {
  @edit_columns(target, source, (edit to, edit from) => {
    add_multiple(edit to[first_row..], from[first_row..], times)
  })
}

pub inline fn Square.swap_columns(edit self, a: Int, b: Int) {
  require a != b

  @edit_columns(a, b, (edit first, edit second) => {
    for i in 0..first.size { swap(edit first[i], edit second[i]) }
  })
}

// Lends two different columns at once.
pub inline fn Square.edit_columns(edit self, a: Int, b: Int, change: fn(edit [F64], edit [F64])) {
  require a != b

  size = @size
  start = min(a, b) * size
  split = max(a, b) * size
  if a < b {
    change(edit @entries[..split][start..start + size], edit @entries[split..][..size])
  } else {
    change(edit @entries[split..][..size], edit @entries[..split][start..start + size])
  }
}

pub inline fn add_multiple(edit target: [F64], source: [F64], times: F64) {
  require target.size == source.size

  for i in 0..target.size { target[i] += times * source[i] }
}
