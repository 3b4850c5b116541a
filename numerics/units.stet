// Converts between a table's entries and its correlations.

import ./square { Square }

// Each row's unit is the root of its variance. The two are applied one at a time, the row's first,
// so swapping a row and a column can change an answer's last digit.
pub type Units { roots: List<F64> }

pub inline fn Units.new(size: Size, variance: fn(Int) -> F64) -> Units {
  Units { roots: List.filled_by(size, row => variance(row).sqrt()) }
}

// Takes the variances from a table's diagonal.
pub fn Units.of(table: Square) -> Units { Units(table.size, row => table.get(row, row)) }

// Takes an entry, or a change in one.
pub inline fn Units.to_correlation(self, amount: F64, row: Int, column: Int) -> F64 {
  amount / @roots[row] / @roots[column]
}

pub inline fn Units.to_entry(self, correlation: F64, row: Int, column: Int) -> F64 {
  correlation * @roots[row] * @roots[column]
}

// Returns the lower triangle of a table's correlations.
pub fn Units.correlations(self, lower: Square) -> Square {
  Square.lower(lower.size, (i, j) => @to_correlation(lower.get(i, j), i, j))
}
