part of spd

// A symmetric matrix that needn't be positive, such as a logarithm. Only one triangle is kept, so
// the two sides can't disagree.
pub type Symmetric { lower: Square }

// Refuses rows that differ from their columns at all, since either side could be the wrong one.
pub fn Symmetric.new(rows: [List<F64>]) -> Symmetric fails Problem {
  claim succeeds == is_well_formed(rows)
  claim if succeeds { has_entries(result, rows) }

  check_square_and_finite(rows)
  for row in 0..rows.size {
    invariant every i in 0..row {
      every j in 0..i { rows[i][j] == rows[j][i] }
    }

    for column in 0..row {
      if rows[row][column] != rows[column][row] {
        fail Problem.not_symmetric(Position { row, column })
      }
    }
  }

  Symmetric { lower: Square.lower(rows.size, (row, column) => rows[row][column]) }
}

// The number of rows, which is also the number of columns.
pub fn Symmetric.size(self) -> Size { @lower.size }

pub fn Symmetric.get(self, row: Int, column: Int) -> F64 {
  require 0 <= row < @size(), 0 <= column < @size()

  @lower.get(max(row, column), min(row, column))
}

pub fn Symmetric.rows(self) -> List<List<F64>> {
  claim result.size == @size() and every row in result { row.size == @size() }
  claim every row in 0..@size() {
    every column in 0..@size() {
      identical(result[row][column], @get(row, column))
        and identical(result[row][column], result[column][row])
    }
  }

  List.filled_by(@size(), row => List.filled_by(@size(), column => @get(row, column)))
}

Symmetric is Equal

Symmetric is Shown {
  fn text(self) -> Text { "{@rows()}" }
}

fn check_square_and_finite(rows: [List<F64>]) {
  if rows.is_empty() { fail Problem.empty }
  if rows.any(entries => entries.size != rows.size) { fail Problem.not_square }
  for row, entries in rows {
    invariant every i in 0..row {
      every entry in rows[i] { entry.is_finite() }
    }

    if entries.find_where(entry => not entry.is_finite()) is some(column) {
      fail Problem.not_finite(Position { row, column })
    }
  }
}

// The claims are written in these terms, which are never compiled.

spec fn is_well_formed(rows: [List<F64>]) -> Bool {
  rows.size > 0
    and (every entries in rows { entries.size == rows.size })
    and every row in 0..rows.size {
      every column in 0..rows.size {
        rows[row][column].is_finite() and rows[row][column] == rows[column][row]
      }
    }
}

// This uses `==`, since a 0 and a -0 that mirror each other are accepted, and only one is kept.
spec fn has_entries(symmetric: Symmetric, rows: [List<F64>]) -> Bool {
  symmetric.size() == rows.size
    and (every entries in rows { entries.size == rows.size })
    and every row in 0..rows.size {
      every column in 0..rows.size { symmetric.get(row, column) == rows[row][column] }
    }
}
