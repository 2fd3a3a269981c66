// What the player is told about a throat, and what it means for tilts to fit that.
import ./patch { Feather, Patch }
import ./tilt { Pose, Tilt, all_poses, flashes, may_touch }

// How many feathers flash along one row in one pose. `row` is a position in the patch's rows.
pub data Count { row: Size, pose: Pose, flashing: Size }

// `counts` has only the visible ones.
pub type Clues { pub readonly patch: Patch, pub readonly counts: List<Count> }
  claim every count in @counts { count.row < @patch.rows.size }

// The rules of the puzzle, as the proofs know them.
pub spec fn solves(tilts: [Tilt], clues: Clues) -> Bool {
  tilts.size == clues.patch.size()
    and (every count in clues.counts { agrees(tilts, clues.patch, count) })
    and every a in 0..tilts.size {
      every b in 0..tilts.size {
        if clues.patch.are_touching(a, b) { (tilts[a] - tilts[b]).abs() <= 2 }
      }
    }
}

pub spec fn agrees(tilts: [Tilt], patch: Patch, count: Count) -> Bool {
  row = patch.rows.get(count.row) else return false
  count.flashing == row.feathers.count(feather => {
    tilts.get(feather) is some(tilt) and count.pose - 1 <= tilt <= count.pose + 1
  })
}

// Every count of these tilts, a row at a time, with each row's poses in order.
pub fn Clues.showing_all(patch: Patch, tilts: [Tilt]) -> Clues {
  require tilts.size == patch.size()

  var counts = List<Count>()
  for position, row in patch.rows {
    for pose in all_poses {
      counts.push(Count { row: position, pose, flashing: count_flashes(row.feathers, tilts, pose) })
    }
  }

  Clues { patch, counts }
}

fn count_flashes(feathers: [Feather], tilts: [Tilt], pose: Pose) -> Size {
  feathers.count(feather => flashes(tilts[feather], pose))
}

pub fn Clues.without(self, hidden: Count) -> Clues {
  claim result.patch == @patch
  claim every count: Count {
    result.counts.has(count) == (@counts.has(count) and count != hidden)
  }

  Clues { patch: @patch, counts: @counts.filter(count => count != hidden) }
}

// These clues are for the same throat as the others, and have no count that those lack.
pub spec fn Clues.is_within(self, other: Clues) -> Bool {
  @patch == other.patch and every count in @counts { other.counts.has(count) }
}

// This is none if that count is hidden.
pub fn Clues.count_at(self, row: Size, pose: Pose) -> Count? {
  claim (result is none) == every count in @counts { count.row != row or count.pose != pose }
  claim if result is some(count) {
    @counts.has(count) and count.row == row and count.pose == pose
  }

  @counts.first_where(count => count.row == row and count.pose == pose)
}

pub fn Clues.feathers_in(self, count: Count) -> [Feather] { @patch.rows[count.row].feathers }

pub fn Clues.are_solved_by(self, tilts: [Tilt]) -> Bool {
  claim result == solves(tilts, self)

  tilts.size == @patch.size()
    and @counts.all(
      count => count_flashes(@feathers_in(count), tilts, count.pose) == count.flashing
    )
    and is_smooth(@patch, tilts)
}

fn is_smooth(patch: Patch, tilts: [Tilt]) -> Bool {
  every a in 0..tilts.size {
    every b in 0..tilts.size {
      not patch.are_touching(a, b) or may_touch(tilts[a], tilts[b])
    }
  }
}
