import ./samples { rosette_clues, rosette_showing }
import ./tilt { all_poses }

test "a rise or a fall reveals a tilt" {
  // Row 0 has tilts 1 and 3, and counts of 1, 2, 1, 1 and 0.
  expect tilts_revealed(rosette_clues(), 0, all_poses) == [1, 3]

  // Row 1 has tilts 2, 3 and 5. One turn lights the 5 and darkens the 2, which cancel.
  expect tilts_revealed(rosette_clues(), 1, all_poses) == [3]
  expect tilts_revealed(rosette_clues(), 5, all_poses) == [4, 5]
}

test "a count that's hidden, or hasn't been seen, reveals nothing" {
  expect tilts_revealed(rosette_clues(), 0, [2, 3, 5]) == [1]
  expect tilts_revealed(rosette_showing([(0, 1), (0, 3), (0, 5)]), 0, all_poses) == []
}
