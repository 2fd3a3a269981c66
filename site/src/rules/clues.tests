import ./samples { rosette_clues, rosette_showing, rosette_tilts }

fn counts_along(clues: Clues, row: Size) -> List<Size?> {
  all_poses.map(pose => clues.count_at(row, pose)?.flashing)
}

test "a row has a count in each pose" {
  expect counts_along(rosette_clues(), 0) == [1, 2, 1, 1, 0]
  expect counts_along(rosette_clues(), 1) == [1, 2, 2, 2, 1]
  expect counts_along(rosette_clues(), 5) == [0, 0, 1, 2, 2]
}

test "hiding a count leaves the others" {
  fewer = rosette_clues().without(Count { row: 0, pose: 2, flashing: 2 })
  expect counts_along(fewer, 0) == [1, none, 1, 1, 0]
  expect fewer.counts.size == 44
}

test "tilts have to agree with every visible count" {
  expect rosette_clues().are_solved_by(rosette_tilts)
  expect not rosette_clues().are_solved_by([2, 3, 2, 3, 5, 4, 4])
  expect not rosette_clues().are_solved_by([1, 3, 2])
  expect rosette_showing([(0, 1), (0, 2)]).are_solved_by([2, 3, 2, 3, 5, 4, 4])
}

test "touching feathers have to be within two steps, even with no counts" {
  expect rosette_showing([]).are_solved_by([1, 3, 3, 3, 3, 3, 5])
  expect not rosette_showing([]).are_solved_by([1, 4, 3, 3, 3, 3, 5])
  expect not rosette_showing([]).are_solved_by([1, 3, 4, 3, 3, 3, 5])
}
