import ./samples { rosette_clues, rosette_showing, rosette_tilts }
import ./setter { set_puzzle }
import ./species { Bird, Species }

test "clues that force every feather make a puzzle" {
  expect Puzzle.of(rosette_clues(), rosette_tilts) is not none
}

test "clues that leave a feather open make no puzzle" {
  expect Puzzle.of(rosette_showing([]), rosette_tilts) is none

  // Feather 0 could be a 2, and no count in poses 1, 2, 4 or 5 would tell.
  var clues = rosette_clues()
  for count in rosette_clues().counts {
    if count.pose == 3 { clues = clues.without(count) }
  }

  expect clues.are_solved_by([2, 3, 2, 3, 5, 4, 4])
  expect Puzzle.of(clues, rosette_tilts) is none
}

test "a wrong answer makes no puzzle" {
  expect Puzzle.of(rosette_clues(), [2, 3, 2, 3, 5, 4, 4]) is none
}

// How many counts a bird shows, how many it shows with its zeros hidden, and how many of those
// are 0.
fn counts_shown(species: Species, number: Int) -> (Int, Int, Int) {
  puzzle = set_puzzle(Bird { species, number })
  left = puzzle.hiding_zeros().clues.counts
  (puzzle.clues.counts.size, left.size, left.count(count => count.flashing == 0))
}

test "a bird that doesn't need its zeros hides them all" {
  expect counts_shown(:bee, 1) == (36, 29, 0)
  expect counts_shown(:ruby, 3) == (39, 31, 0)
  expect counts_shown(:annas, 9) == (41, 30, 0)
  expect counts_shown(:fiery, 7) == (44, 44, 0)
}

test "a bird that needs some of its zeros still hides the rest" {
  expect counts_shown(:annas, 2) == (41, 36, 1)
  expect counts_shown(:fiery, 8) == (44, 40, 2)
}
