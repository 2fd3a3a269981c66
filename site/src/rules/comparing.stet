// What a row's counts in neighboring poses say about the tilts that it holds.
import ./clues { Clues, Count, solves }
import ./tilt { Pose, Tilt, flashes }

// A turn of one pose to the right lights just one tilt, and darkens just one. So a count can rise
// only if the row has the first, and fall only if it has the second.
pub fn tilt_lit_by_turn(from: Pose) -> Tilt? {
  claim if Pose.of(from + 1) is some(to) {
    every tilt: Tilt {
      (result == tilt) == (flashes(tilt, to) and not flashes(tilt, from))
    }
  }

  Tilt.of(from + 2)
}

pub fn tilt_darkened_by_turn(from: Pose) -> Tilt? {
  claim if Pose.of(from + 1) is some(to) {
    every tilt: Tilt {
      (result == tilt) == (flashes(tilt, from) and not flashes(tilt, to))
    }
  }

  Tilt.of(from - 1)
}

// The tilts that the row must hold, going only by the counts in the poses that have been `seen`.
pub fn tilts_revealed(clues: Clues, row: Size, seen: [Pose]) -> List<Tilt> {
  require row < clues.patch.rows.size
  claim every tilts: List<Tilt> {
    if solves(tilts, clues) {
      every tilt in result {
        any feather in clues.patch.rows[row].feathers { tilts[feather] == tilt }
      }
    }
  }

  // It has all that those counts reveal, and gives nothing away from any other.
  claim every tilt: Tilt {
    result.has(tilt) == any pose in 1..5 { is_revealed(clues, row, seen, pose, tilt) }
  }

  var revealed = List<Tilt>()
  for pose in 1..5 {
    invariant every tilt: Tilt {
      revealed.has(tilt) == any done in 1..pose { is_revealed(clues, row, seen, done, tilt) }
    }

    if not (seen.has(pose) and seen.has(pose + 1)) { continue }
    from = clues.count_at(row, pose) else continue
    to = clues.count_at(row, pose + 1) else continue
    tilt = revealed_by_turn(clues, from, to) else continue
    if not revealed.has(tilt) { revealed.push(tilt) }
  }

  revealed.sorted()
}

// Both counts of the turn from `pose` to the next have been seen, and their difference needs this
// tilt.
spec fn is_revealed(clues: Clues, row: Size, seen: [Pose], pose: Int, tilt: Tilt) -> Bool {
  (some(left), some(right)) = (Pose.of(pose), Pose.of(pose + 1)) else return false
  (some(from), some(to)) = (clues.count_at(row, left), clues.count_at(row, right)) else return false
  seen.has(left)
    and seen.has(right)
    and ((to.flashing > from.flashing and tilt == pose + 2)
      or (to.flashing < from.flashing and tilt == pose - 1))
}

fn revealed_by_turn(clues: Clues, from: Count, to: Count) -> Tilt? {
  proved require clues.counts.has(from) and clues.counts.has(to)
  proved require to.row == from.row and to.pose == from.pose + 1
  claim every tilts: List<Tilt> {
    if solves(tilts, clues) and result is some(tilt) {
      any feather in clues.feathers_in(from) { tilts[feather] == tilt }
    }
  }

  if to.flashing > from.flashing { return tilt_lit_by_turn(from.pose) }
  if to.flashing < from.flashing { tilt_darkened_by_turn(from.pose) } else { none }
}
