import ./species { Species, tiers_of }

//    0 1
//   2 3 4
//    5 6
fn rosette() -> Patch { Patch([2, 3, 2]) }

fn rows_going(patch: Patch, direction: Direction) -> List<List<Feather>> {
  patch.rows.filter(row => row.direction == direction).map(row => row.feathers)
}

test "rows run in three directions" {
  expect rows_going(rosette(), :across) == [[0, 1], [2, 3, 4], [5, 6]]
  expect rows_going(rosette(), :rising) == [[0, 2], [1, 3, 5], [4, 6]]
  expect rows_going(rosette(), :falling) == [[4, 1], [5, 2], [6, 3, 0]]
}

test "a feather touches those beside, above and below it, and no others" {
  expect rosette().neighbors(3) == [0, 1, 2, 4, 5, 6]
  expect rosette().neighbors(0) == [1, 2, 3]
  expect rosette().neighbors(4) == [1, 3, 6]
}

test "every feather is in one row of each direction" {
  patch = Patch([4, 5, 6, 5, 4, 3])
  for feather in 0..patch.size() {
    expect patch.rows_through(feather).map(row => patch.rows[row].direction) == Direction.all
  }
}

test "a feather's rows come in turn, and then none" {
  patch = Patch(tiers_of(each(Species.all)))
  for feather in 0..patch.size() {
    var row: Size? = none
    for direction in [Direction.across, :rising, :falling] {
      row = patch.row_after(row, feather)
      expect row.map(position => patch.rows[position].direction) == direction
    }

    expect patch.row_after(row, feather) is none
  }
}

test "arrows stop at the edge, and going down and back up returns" {
  expect Heading.all.map(heading => rosette().moved(0, heading)) == [0, 1, 0, 3]
  expect Heading.all.map(heading => rosette().moved(3, heading)) == [2, 4, 0, 5]
  expect Heading.all.map(heading => rosette().moved(2, heading)) == [2, 3, 0, 5]
}

//       0  1  2  3
//      4  5  6  7  8
//    9 10 11 12 13 14
//  15 16 17 18 19 20 21
//    22 23 24 25 26 27
//     28 29 30 31 32
//       33 34 35 36
test "the largest throat's slanting rows are those that can be read off its picture" {
  patch = Patch(tiers_of(:fiery))
  expect rows_going(patch, :rising) == [
    [0, 4, 9, 15], [1, 5, 10, 16, 22], [2, 6, 11, 17, 23, 28], [3, 7, 12, 18, 24, 29, 33],
    [8, 13, 19, 25, 30, 34], [14, 20, 26, 31, 35], [21, 27, 32, 36],
  ]

  expect rows_going(patch, :falling) == [
    [21, 14, 8, 3], [27, 20, 13, 7, 2], [32, 26, 19, 12, 6, 1], [33, 28, 22, 15],
    [34, 29, 23, 16, 9], [35, 30, 24, 17, 10, 4], [36, 31, 25, 18, 11, 5, 0],
  ]
}

// The proofs allow a line that leaves the throat and comes back to be two rows.
test "on every species, a row is all of the feathers on its line" {
  patch = Patch(tiers_of(each(Species.all)))
  for row in patch.rows {
    first = patch.spots[row.feathers[0]]
    on_line = patch.spots.filter(spot => match row.direction {
      :across => spot.tier == first.tier
      :rising => spot.tier + spot.column == first.tier + first.column
      :falling => spot.tier - spot.column == first.tier - first.column
    })

    expect row.feathers.sorted().map(feather => patch.spots[feather]) == on_line
  }
}
