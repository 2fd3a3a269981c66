// A throat that's small enough to work out by hand, for the tests to share.
import ./clues { Clues }
import ./patch { Patch }
import ./tilt { Tilt }

// Feathers     Tilts     Rows 0 to 2: [0, 1], [2, 3, 4] and [5, 6]
//    0 1        1 3      Rows 3 to 5: [0, 2], [1, 3, 5] and [4, 6]
//   2 3 4      2 3 5     Rows 6 to 8: [4, 1], [5, 2] and [6, 3, 0]
//    5 6        4 4
pub const rosette_tilts: List<Tilt> = [1, 3, 2, 3, 5, 4, 4]

pub fn rosette_clues() -> Clues { Clues.showing_all(Patch([2, 3, 2]), rosette_tilts) }

// The rosette with only these counts, each given as its row and its pose.
pub fn rosette_showing(visible: [(Int, Int)]) -> Clues {
  var clues = rosette_clues()
  for count in rosette_clues().counts {
    if not visible.has((count.row, count.pose)) { clues = clues.without(count) }
  }

  clues
}
