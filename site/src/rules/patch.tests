//    0 1
//   2 3 4
//    5 6
fn rosette() -> Patch { Patch([2, 3, 2]) }

fn rows_going(patch: Patch, direction: Direction) -> List<List<Feather>> {
  patch.rows.filter(row => row.direction == direction).map(row => row.feathers)
}

test "rows run in three directions" {
  expect rows_going(rosette(), :across) == [[0, 1], [2, 3, 4], [5, 6]]
  expect rows_going(rosette(), :rising) == [[0, 2], [1, 3, 5], [4, 6]]
  expect rows_going(rosette(), :falling) == [[4, 1], [5, 2], [6, 3, 0]]
}

test "a feather touches those beside, above and below it, and no others" {
  expect rosette().neighbors(3) == [0, 1, 2, 4, 5, 6]
  expect rosette().neighbors(0) == [1, 2, 3]
  expect rosette().neighbors(4) == [1, 3, 6]
}

test "every feather is in one row of each direction" {
  patch = Patch([4, 5, 6, 5, 4, 3])
  for feather in 0..patch.size() {
    expect patch.rows_through(feather).map(row => patch.rows[row].direction) == Direction.all
  }
}

test "arrows stop at the edge, and going down and back up returns" {
  expect Heading.all.map(heading => rosette().moved(0, heading)) == [0, 1, 0, 3]
  expect Heading.all.map(heading => rosette().moved(3, heading)) == [2, 4, 0, 5]
  expect Heading.all.map(heading => rosette().moved(2, heading)) == [2, 3, 0, 5]
}
