// Rows 1 and 4 are in no group, and the group in place 1 is empty.
fn sample() -> Groups { Groups([[3, 0], [], [2, 5]], 6) }

test "a row that's in no group is only kept with itself" {
  groups = sample()
  expect groups.partition() == [[0, 3], [1], [2, 5], [4]]
  expect groups.keeps(3, 0) and groups.keeps(1, 1) and not groups.keeps(1, 4)
  expect groups.place_of(5) == 2 and groups.place_of(4) is none
  expect groups.is_alone(1) and not groups.is_alone(2)
}

test "the rows of later groups can be set free" {
  expect sample().first(each(1, 2)).partition() == [[0, 3], [1], [2], [4], [5]]
  expect sample().first(3).partition() == sample().partition()
}

test "some of the rows keep their groups, in any order" {
  groups = sample().among([5, 4, 2, 1, 0])
  expect groups.partition() == [[0, 2], [1], [3], [4]]
  expect groups.place_of(0) == 2 and groups.place_of(4) == 0
}
