// The trusted groups of a table's rows. A repair keeps each entry that joins two rows of one group,
// and the rest are free to move.

import ../problem { Problem }
import ./square { Square }

// A row's label is its group's place in the caller's list. A row that's in none gets a negative
// label of its own, so that one comparison says whether any entry is kept.
pub type Groups { labels: List<Int>, pub readonly count: Size }

fn lone_label(row: Int) -> Int { -1 - row }

// Takes each group's row numbers, for a table of `size` rows.
pub fn Groups.new(trusted: [List<Int>], size: Size) -> Groups fails Problem {
  claim succeeds == are_groups(trusted, size)
  claim if succeeds {
    result.size() == size and every place in 0..trusted.size {
      every row in trusted[place] { result.place_of(row) == place }
    }
  }

  claim if succeeds {
    every j in 0..size {
      every i in j + 1..size {
        if result.keeps(i, j) { are_together(trusted, i, j) }
      }
    }
  }

  var labels = List.filled_by(size, lone_label)
  for place, group in trusted {
    for at, row in group {
      invariant every p in 0..place {
        every r in trusted[p] { labels[r] == p }
      }

      invariant every k in 0..at {
        0 <= group[k] < size
          and labels[group[k]] == place
          and every l in 0..k { group[l] != group[k] }
      }

      invariant every r in 0..size {
        if labels[r] >= 0 {
          (labels[r] < place and trusted[labels[r]].has(r))
            or (labels[r] == place and group[..at].has(r))
        } else {
          labels[r] == lone_label(r)
        }
      }

      if not (0 <= row < size) { fail :no_such_row(row) }
      if labels[row] >= 0 { fail :repeated_row(row) }
      labels[row] = place
    }
  }

  Groups { labels, count: trusted.size }
}

// The number of rows in the table.
pub fn Groups.size(self) -> Size { @labels.size }

// Whether the entry is on the diagonal, or joins two rows of one group.
pub inline fn Groups.keeps(self, row: Int, column: Int) -> Bool { @labels[row] == @labels[column] }

// The place of a row's group in the caller's list, if it's in one.
pub fn Groups.place_of(self, row: Int) -> Int? {
  if @labels[row] >= 0 { @labels[row] } else { none }
}

// Whether no other row is in a group with this one.
pub fn Groups.is_alone(self, row: Int) -> Bool {
  @labels.count(label => label == @labels[row]) == 1
}

// Returns the rows of each group, in the order of their first rows. A row that's in no group gets a
// list to itself.
pub fn Groups.partition(self) -> List<List<Int>> {
  List.filled_by(@size(), row => row).group_by(row => @labels[row]).values()
}

// Returns the first `count` groups, with the rows of the others set free.
pub fn Groups.first(self, count: Size) -> Groups {
  labels = List.filled_by(@size(), row => {
    if 0 <= @labels[row] < count { @labels[row] } else { lone_label(row) }
  })

  Groups { labels, count }
}

// Returns the groups of a table that has just these rows, in this order.
pub fn Groups.among(self, rows: [Int]) -> Groups {
  labels = List.filled_by(rows.size, k => @place_of(rows[k]) else lone_label(k))
  Groups { labels, count: @count }
}

// Returns the lower triangle, with zeros in place of the free entries.
pub fn Groups.kept_part(self, lower: Square) -> Square {
  Square.lower(lower.size, (i, j) => if @keeps(i, j) { lower.get(i, j) } else { 0.0 })
}

// The claims are written in these terms, which are never compiled.

// Whether every row number is in range, and none appears twice.
pub spec fn are_groups(trusted: [List<Int>], size: Int) -> Bool {
  every p in 0..trusted.size {
    every k in 0..trusted[p].size {
      0 <= trusted[p][k] < size
        and (every l in 0..k { trusted[p][l] != trusted[p][k] })
        and every q in 0..p { not trusted[q].has(trusted[p][k]) }
    }
  }
}

pub spec fn are_together(trusted: [List<Int>], i: Int, j: Int) -> Bool {
  any p in 0..trusted.size { trusted[p].has(i) and trusted[p].has(j) }
}
