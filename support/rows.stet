// Builds plain rows, for the tests, the scripts and the benchmarks. The package doesn't use this.

pub type Rows = List<List<F64>>

pub fn rows_by(size: Int, entry: fn(Int, Int) -> F64) -> Rows {
  List.filled_by(size, i => List.filled_by(size, j => entry(i, j)))
}

// Splits the first `count` row numbers into groups of `width`. The last may be shorter.
pub fn runs_of(width: Int, count: Int) -> List<List<Int>> {
  List.filled_by(count, row => row).chunks(width).map(group => copy group)
}
