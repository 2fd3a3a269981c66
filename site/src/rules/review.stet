// Compares a sheet with the visible clues. None of this looks at the answer, so it gives nothing
// away.
import ./clues { Clues, Count, agrees, solves }
import ./patch { Feather, Patch }
import ./puzzle { Puzzle }
import ./sheet { Sheet }
import ./tilt { Pose, Tilt, all_poses, flashes, may_touch }

// A count is met once its whole row is set and agrees with it, and broken if it no longer can be.
pub type Standing = open | met | broken

// Every feather that's set on the sheet has the same tilt here.
pub spec fn is_part_of(sheet: Sheet, tilts: [Tilt]) -> Bool {
  every feather, tilt in tilts {
    sheet.tilt_of(feather) is none or sheet.tilt_of(feather) == tilt
  }
}

// Too many of the row's feathers flash in the count's pose, or too many are black.
spec fn is_broken(count: Count, clues: Clues, sheet: Sheet) -> Bool {
  row = clues.patch.rows.get(count.row)?.feathers else return false
  flashing =
    row.count(feather => sheet.tilt_of(feather) is some(tilt) and (tilt - count.pose).abs() <= 1)
  black =
    row.count(feather => sheet.tilt_of(feather) is some(tilt) and (tilt - count.pose).abs() > 1)
  flashing > count.flashing or black > row.size - count.flashing
}

pub fn lit_along(count: Count, clues: Clues, sheet: Sheet) -> Size {
  clues.feathers_in(count).count(feather => {
    sheet.tilt_of(feather) is some(tilt) and flashes(tilt, count.pose)
  })
}

pub fn standing_of(count: Count, clues: Clues, sheet: Sheet) -> Standing {
  // A player who has made no mistake is never told of one.
  claim every tilts: List<Tilt> {
    if clues.counts.has(count) and solves(tilts, clues) and is_part_of(sheet, tilts) {
      result != :broken
    }
  }

  claim (result == :broken) == is_broken(count, clues, sheet)
  claim (result == :met)
    == (not is_broken(count, clues, sheet)
      and every feather in clues.patch.rows[count.row].feathers {
        sheet.tilt_of(feather) is not none
      })

  lit = lit_along(count, clues, sheet)
  unset = clues.feathers_in(count).count(feather => sheet.tilt_of(feather) is none)
  if not (lit <= count.flashing <= lit + unset) { return :broken }
  if unset == 0 { :met } else { :open }
}

// The pairs of touching feathers that are set more than two steps apart.
pub fn clashes(patch: Patch, sheet: Sheet) -> List<(Feather, Feather)> {
  claim every pair in result { is_clash(patch, sheet, pair.0, pair.1) }
  claim every a in 0..patch.size() {
    every b in a..patch.size() {
      if is_clash(patch, sheet, a, b) { result.has((a, b)) }
    }
  }

  var found = List<(Feather, Feather)>()
  for a in 0..patch.size() {
    invariant every done in 0..a {
      every b in done..patch.size() {
        if is_clash(patch, sheet, done, b) { found.has((done, b)) }
      }
    }

    for b in a..patch.size() {
      invariant every done in a..b {
        if is_clash(patch, sheet, a, done) { found.has((a, done)) }
      }

      if is_clash(patch, sheet, a, b) { found.push((a, b)) }
    }
  }

  found
}

fn is_clash(patch: Patch, sheet: Sheet, a: Feather, b: Feather) -> Bool {
  claim result
    == (patch.are_touching(a, b)
      and sheet.tilt_of(a) is some(one)
      and sheet.tilt_of(b) is some(other)
      and (one - other).abs() > 2)

  (some(first), some(second)) = (sheet.tilt_of(a), sheet.tilt_of(b)) else return false
  patch.are_touching(a, b) and not may_touch(first, second)
}

pub fn is_finished(puzzle: Puzzle, sheet: Sheet) -> Bool {
  claim result
    == (sheet.marks.size == puzzle.answer.size
      and every feather, mark in sheet.marks { mark.tilt == puzzle.answer[feather] })

  var tilts = List<Tilt>()
  for mark in sheet.marks { tilts.push(mark.tilt else return false) }
  puzzle.clues.are_solved_by(tilts)
}

pub fn broken_poses(clues: Clues, sheet: Sheet) -> List<Pose> {
  claim every pose: Pose {
    result.has(pose)
      == any count in clues.counts { count.pose == pose and is_broken(count, clues, sheet) }
  }

  all_poses.filter(pose => {
    clues.counts.any(count => count.pose == pose and standing_of(count, clues, sheet) == :broken)
  })
}

// A player who has set every feather is never left wondering why the throat isn't finished.
pub proof fn full_sheet_is_finished_or_warned(puzzle: Puzzle, sheet: Sheet, tilts: [Tilt]) {
  require sheet.marks.size == tilts.size == puzzle.answer.size
  require every feather, tilt in tilts { sheet.tilt_of(feather) == tilt }
  claim if broken_poses(puzzle.clues, sheet) returns poses {
    if clashes(puzzle.clues.patch, sheet) returns pairs {
      is_finished(puzzle, sheet) == (poses.is_empty() and pairs.is_empty())
    }
  }

  prove every count in puzzle.clues.counts {
    is_broken(count, puzzle.clues, sheet) != agrees(tilts, puzzle.clues.patch, count)
  }

  prove is_finished(puzzle, sheet) == solves(tilts, puzzle.clues)
}
