import ./samples { rosette_clues, rosette_showing, rosette_tilts }

test "clues that force every feather make a puzzle" {
  expect Puzzle.of(rosette_clues(), rosette_tilts) is not none
}

test "clues that leave a feather open make no puzzle" {
  expect Puzzle.of(rosette_showing([]), rosette_tilts) is none

  // Feather 0 could be a 2, and no count in poses 1, 2, 4 or 5 would tell.
  var clues = rosette_clues()
  for count in rosette_clues().counts {
    if count.pose == 3 { clues = clues.without(count) }
  }

  expect clues.are_solved_by([2, 3, 2, 3, 5, 4, 4])
  expect Puzzle.of(clues, rosette_tilts) is none
}

test "a wrong answer makes no puzzle" {
  expect Puzzle.of(rosette_clues(), [2, 3, 2, 3, 5, 4, 4]) is none
}
