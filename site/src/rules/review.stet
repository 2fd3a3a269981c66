// Compares a sheet with the visible clues. None of this looks at the answer, so it gives nothing
// away.
import ./clues { Clues, Count, agrees, solves }
import ./look { all_flash, look_of, none_flashes }
import ./patch { Feather, Patch }
import ./puzzle { Puzzle }
import ./sheet { Sheet }
import ./tilt { Pose, Tilt, all_poses, may_touch }
import ./tilt_set { TiltSet, any_tilt, no_tilt }

// A count is broken if it no longer can be met, and met once its whole row is decided and agrees.
pub type Standing = open | met | broken

// Every feather's options include its tilt here.
pub spec fn is_part_of(sheet: Sheet, tilts: [Tilt]) -> Bool {
  every feather, tilt in tilts { sheet.options_of(feather).has(tilt) }
}

// The options that a warning may rest on. `noting` is the feather whose notes may be half written.
fn firm_options(sheet: Sheet, noting: Feather?, feather: Feather) -> TiltSet {
  claim result != no_tilt
  claim every tilt: Tilt {
    is_half_written = noting == feather and sheet.tilt_of(feather) is none
    result.has(tilt) == (is_half_written or sheet.options_of(feather).has(tilt))
  }

  if noting == feather and sheet.tilt_of(feather) is none { return any_tilt }
  sheet.options_of(feather)
}

// A feather that's flashing or black by its options is so with any of these tilts.
proof fn tally_bounds_count(
  count: Count,
  clues: Clues,
  sheet: Sheet,
  noting: Feather?,
  tilts: [Tilt],
) {
  require clues.counts.has(count) and solves(tilts, clues) and is_part_of(sheet, tilts)
  claim not is_broken(count, clues, sheet, noting)

  row = clues.patch.rows[count.row].feathers
  prove every feather in row {
    feather < tilts.size and firm_options(sheet, noting, feather).has(tilts[feather])
  }

  prove row.count(feather => all_flash(firm_options(sheet, noting, feather), count.pose))
    <= count.flashing
  prove row.count(feather => none_flashes(firm_options(sheet, noting, feather), count.pose))
    <= row.size - count.flashing
}

// Too many of the row's feathers are flashing in the count's pose, or too many are black.
spec fn is_broken(count: Count, clues: Clues, sheet: Sheet, noting: Feather?) -> Bool {
  row = clues.patch.rows.get(count.row)?.feathers else return false
  flashing = row.count(feather => all_flash(firm_options(sheet, noting, feather), count.pose))
  black = row.count(feather => none_flashes(firm_options(sheet, noting, feather), count.pose))
  flashing > count.flashing or black > row.size - count.flashing
}

// How many of a row's feathers are flashing in a pose, and how many are undecided.
pub data Tally { flashing: Size, undecided: Size }

pub fn Tally.of(row: [Feather], pose: Pose, sheet: Sheet, noting: Feather? = none) -> Tally {
  claim result.flashing
    == row.count(feather => all_flash(firm_options(sheet, noting, feather), pose))
  claim row.size - result.flashing - result.undecided
    == row.count(feather => none_flashes(firm_options(sheet, noting, feather), pose))
  claim (result.undecided == 0) == every feather in row {
    options = firm_options(sheet, noting, feather)
    all_flash(options, pose) or none_flashes(options, pose)
  }

  Tally {
    flashing: row.count(
      feather => look_of(firm_options(sheet, noting, feather), pose) == :flashing
    ),
    undecided: row.count(
      feather => look_of(firm_options(sheet, noting, feather), pose) == :undecided
    ),
  }
}

pub fn standing_of(count: Count, clues: Clues, sheet: Sheet, noting: Feather?) -> Standing {
  // A player who has made no mistake is never told of one.
  claim every tilts: List<Tilt> {
    if clues.counts.has(count) and solves(tilts, clues) and is_part_of(sheet, tilts) {
      result != :broken
    }
  }

  claim (result == :broken) == is_broken(count, clues, sheet, noting)

  // Half-written notes can meet a count, but not one that they would have broken.
  claim (result == :met)
    == (not is_broken(count, clues, sheet, none)
      and every feather in clues.patch.rows[count.row].feathers {
        options = sheet.options_of(feather)
        all_flash(options, count.pose) or none_flashes(options, count.pose)
      })

  prove every tilts: List<Tilt> {
    if clues.counts.has(count) and solves(tilts, clues) and is_part_of(sheet, tilts) {
      not is_broken(count, clues, sheet, noting)
    }
  } by {
    tally_bounds_count(count, clues, sheet, noting, tilts)
  }

  row = clues.feathers_in(count)
  firm = Tally.of(row, count.pose, sheet, noting: noting)
  if not (firm.flashing <= count.flashing <= firm.flashing + firm.undecided) { return :broken }
  is_met = Tally.of(row, count.pose, sheet) == Tally { flashing: count.flashing, undecided: 0 }
  if is_met { :met } else { :open }
}

// The pairs of touching feathers whose options are all more than two steps apart.
pub fn clashes(patch: Patch, sheet: Sheet, noting: Feather?) -> List<(Feather, Feather)> {
  claim every pair in result { is_clash(patch, sheet, noting, pair.0, pair.1) }
  claim every a in 0..patch.size() {
    every b in a..patch.size() {
      if is_clash(patch, sheet, noting, a, b) { result.has((a, b)) }
    }
  }

  var found = List<(Feather, Feather)>()
  for a in 0..patch.size() {
    invariant every done in 0..a {
      every b in done..patch.size() {
        if is_clash(patch, sheet, noting, done, b) { found.has((done, b)) }
      }
    }

    spec earlier = found
    for b in a..patch.size() {
      invariant every pair in earlier { found.has(pair) }
      invariant every done in a..b {
        if is_clash(patch, sheet, noting, a, done) { found.has((a, done)) }
      }

      if is_clash(patch, sheet, noting, a, b) { found.push((a, b)) }
    }
  }

  found
}

fn is_clash(patch: Patch, sheet: Sheet, noting: Feather?, a: Feather, b: Feather) -> Bool {
  claim result
    == (patch.are_touching(a, b)
      and are_far_apart(firm_options(sheet, noting, a), firm_options(sheet, noting, b)))

  if not patch.are_touching(a, b) { return false }
  (first, second) = (firm_options(sheet, noting, a), firm_options(sheet, noting, b))
  not first.any(one => second.any(other => may_touch(one, other)))
}

// Every tilt of one is over two steps from every tilt of the other.
spec fn are_far_apart(first: TiltSet, second: TiltSet) -> Bool {
  opaque

  every one: Tilt {
    every other: Tilt {
      not (first.has(one) and second.has(other)) or (one - other).abs() > 2
    }
  }
}

pub fn is_finished(puzzle: Puzzle, sheet: Sheet) -> Bool {
  claim result
    == (sheet.marks.size == puzzle.answer.size
      and every feather, mark in sheet.marks { mark.tilt == puzzle.answer[feather] })

  var tilts = List<Tilt>()
  for mark in sheet.marks { tilts.push(mark.tilt else return false) }
  puzzle.clues.are_solved_by(tilts)
}

pub fn broken_poses(clues: Clues, sheet: Sheet, noting: Feather?) -> List<Pose> {
  claim every pose: Pose {
    result.has(pose) == any count in clues.counts {
      count.pose == pose and is_broken(count, clues, sheet, noting)
    }
  }

  all_poses.filter(pose => {
    clues.counts.any(
      count => count.pose == pose and standing_of(count, clues, sheet, noting) == :broken
    )
  })
}

// All that a sheet is warned of.
pub data Warnings { clashes: List<(Feather, Feather)> = [], broken_poses: List<Pose> = [] }

pub fn Warnings.of(clues: Clues, sheet: Sheet, noting: Feather?) -> Warnings {
  Warnings {
    clashes: clashes(clues.patch, sheet, noting),
    broken_poses: broken_poses(clues, sheet, noting),
  }
}

// A player who has set every feather is never left wondering why the throat isn't finished.
pub proof fn full_sheet_is_finished_or_warned(
  puzzle: Puzzle,
  sheet: Sheet,
  noting: Feather?,
  tilts: [Tilt],
) {
  require sheet.marks.size == tilts.size == puzzle.answer.size
  require every feather, tilt in tilts { sheet.tilt_of(feather) == tilt }
  claim if broken_poses(puzzle.clues, sheet, noting) returns poses {
    if clashes(puzzle.clues.patch, sheet, noting) returns pairs {
      is_finished(puzzle, sheet) == (poses.is_empty() and pairs.is_empty())
    }
  }

  prove every feather, tilt in tilts { firm_options(sheet, noting, feather).is_only(tilt) }
  prove every count in puzzle.clues.counts {
    is_broken(count, puzzle.clues, sheet, noting) != agrees(tilts, puzzle.clues.patch, count)
  } by {
    full_row_is_exact(count, puzzle.clues, sheet, noting, tilts)
  }

  prove every a, one in tilts {
    every b, other in tilts {
      are_far_apart(firm_options(sheet, noting, a), firm_options(sheet, noting, b))
        == ((one - other).abs() > 2)
    }
  }

  prove is_finished(puzzle, sheet) == solves(tilts, puzzle.clues)
}

// With one option for each feather, every one of a row is either flashing or black.
proof fn full_row_is_exact(
  count: Count,
  clues: Clues,
  sheet: Sheet,
  noting: Feather?,
  tilts: [Tilt],
) {
  require clues.counts.has(count) and tilts.size == clues.patch.size()
  require every feather, tilt in tilts { firm_options(sheet, noting, feather).is_only(tilt) }
  claim is_broken(count, clues, sheet, noting) != agrees(tilts, clues.patch, count)

  row = clues.patch.rows[count.row].feathers
  prove every feather in row {
    feather < tilts.size and firm_options(sheet, noting, feather).has(tilts[feather])
  }

  prove every feather in row {
    all_flash(firm_options(sheet, noting, feather), count.pose)
      == ((tilts[feather] - count.pose).abs() <= 1)
  }

  prove every feather in row {
    none_flashes(firm_options(sheet, noting, feather), count.pose)
      == ((tilts[feather] - count.pose).abs() > 1)
  }
}

// A player who hasn't ruled out any true tilt is never warned.
pub proof fn true_options_get_no_warning(puzzle: Puzzle, sheet: Sheet, noting: Feather?) {
  require sheet.marks.size == puzzle.answer.size
  require every feather, mark in sheet.marks { mark.options().has(puzzle.answer[feather]) }
  claim if broken_poses(puzzle.clues, sheet, noting) returns poses { poses.is_empty() }
  claim if clashes(puzzle.clues.patch, sheet, noting) returns pairs { pairs.is_empty() }
}
