// Converts between a table's entries and its correlations.

import ./square { Square }

// Takes an entry, or a change in one. A row's unit is the root of its variance. The two are applied
// one at a time, so swapping them can change the answer's last digit.
pub inline fn correlation(amount: F64, row_unit: F64, column_unit: F64) -> F64 {
  amount / row_unit / column_unit
}

// The units of all a table's rows, for code that converts many entries.
pub type Units { roots: List<F64> }

pub fn Units.of(table: Square) -> Units {
  Units { roots: List.filled_by(table.size, row => table.get(row, row).sqrt()) }
}

pub inline fn Units.to_correlation(self, amount: F64, row: Int, column: Int) -> F64 {
  correlation(amount, @roots[row], @roots[column])
}

// Takes a correlation.
pub inline fn Units.to_entry(self, value: F64, row: Int, column: Int) -> F64 {
  value * @roots[row] * @roots[column]
}

// Returns the lower triangle of a table's correlations.
pub fn Units.correlations(self, lower: Square) -> Square {
  Square.lower(lower.size, (i, j) => @to_correlation(lower.get(i, j), i, j))
}
