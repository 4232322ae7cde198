// 0 ─┬─ 1 ─── 3
//    └─ 2          4
fn two_trees() -> Network {
  parents: List<Size?> = [none, 0, 0, 1, none]
  Network {
    feeders: parents.map(parent => Feeder { name: "", parent }),
    areas: [],
    protected_sites: [],
  }
}

test "a switch cuts off all that's below it, and nothing else" {
  expect two_trees().cut_off_by([]) == [false, false, false, false, false]
  expect two_trees().cut_off_by([1]) == [false, true, false, true, false]
  expect two_trees().cut_off_by([3, 0]) == [true, true, true, true, false]
}

test "the fewest switches leave out any that's below another" {
  expect two_trees().switches_for(two_trees().cut_off_by([4, 3, 1])) == [1, 4]
}

test "a feeder needs every switch above it, and no other" {
  expect two_trees().needed_by([]) == [false, false, false, false, false]
  expect two_trees().needed_by([3]) == [true, true, false, true, false]
  expect two_trees().needed_by([2, 4]) == [true, false, true, false, true]
}
