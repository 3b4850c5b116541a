// What the trusted groups mean for a table: whether they can be kept, and how to keep them.

part of spd

// The groups can be kept just if they meet the floor with zeros in all the free entries. If they
// don't, this names the first one that's at fault.
//
// Each is judged within the whole table, since the rounding margin goes by the size, so each try
// costs a whole factorization. Once some groups fail, more would too, so bisection finds the first
// in a few tries.
fn check_groups(given: Symmetric, groups: Groups, floor: F64) fails Problem {
  places = List.filled_by(groups.count, place => place)
  keepable = places.partition_point(last => {
    given.with_free_entries(groups.first(last + 1), (_, _) => 0.0).meets_correlation_floor(floor)
  })

  if keepable < groups.count { fail :unkeepable_group(keepable) }
}

// Replaces the free entries, and no others.
fn Symmetric.with_free_entries(self, groups: Groups, entry: fn(Int, Int) -> F64) -> Symmetric {
  require groups.size() == @size()

  claim keeps_groups(result, self, groups)

  lower = Square.lower(@size(), (row, column) => {
    if groups.keeps(row, column) { @lower.get(row, column) } else { entry(row, column) }
  })

  Symmetric { lower }
}

// The claims are written in these terms, which are never compiled.

spec fn keeps_groups(repaired: Symmetric, given: Symmetric, groups: Groups) -> Bool {
  repaired.size() == given.size() == groups.size() and every j in 0..given.size() {
    every i in j..given.size() {
      if groups.keeps(i, j) { identical(repaired.get(i, j), given.get(i, j)) }
    }
  }
}
