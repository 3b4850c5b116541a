// Rules that compare one call with another.

import ./spd { repair_correlations }

// With decimals, no correlation is more than 0.1 from the one that the same call gives without.
pub proof fn decimals_stay_close(
  rows: [List<F64>],
  floor: F64,
  trusted: [List<Int>],
  decimals: Int,
) {
  claim if repair_correlations(rows, floor, trusted) returns unrounded
      and repair_correlations(rows, floor, trusted, decimals) returns rounded {
    every i in 0..rows.size {
      every j in i + 1..rows.size {
        identical(rounded.get(i, j), unrounded.get(i, j))
          or (
            (rounded.get(i, j) - unrounded.get(i, j)) / unrounded.get(i, i).sqrt()
              / unrounded.get(j, j).sqrt()
          ).abs() <= 0.1
      }
    }
  }
}
