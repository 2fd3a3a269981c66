import ./samples { rosette_clues, rosette_tilts }
import ./sheet { Mark }

// A 0 is a feather that isn't set.
fn sheet_of(tilts: [Int]) -> Sheet {
  Sheet { marks: tilts.map(tilt => Mark { tilt: Tilt.of(tilt) }) }
}

test "a count is open, met or broken by what's set in its row" {
  two_of_three = Count { row: 1, pose: 3, flashing: 2 }
  (middle_row, standing) = each(
    ([0, 0, 0], Standing.open),
    ([2, 3, 0], Standing.open),
    ([1, 0, 0], Standing.open),
    ([2, 3, 5], Standing.met),
    ([2, 3, 4], Standing.broken),
    ([1, 0, 5], Standing.broken),
  )

  sheet = sheet_of([0, 0, middle_row[0], middle_row[1], middle_row[2], 0, 0])
  expect standing_of(two_of_three, rosette_clues(), sheet, none) == standing
}

test "only feathers that touch can clash" {
  expect clashes(rosette_clues().patch, sheet_of([1, 4, 3, 0, 1, 0, 5]), none)
    == [(0, 1), (1, 4), (4, 6)]
}

test "a full sheet is either finished or shows a fault" (feather: u8, tilt: Tilt) {
  puzzle = Puzzle.of(rosette_clues(), rosette_tilts) else panic("the rosette is forced")
  var sheet = Sheet.filled_with(rosette_tilts)
  sheet.marks[feather % 7].tilt = tilt
  has_fault = not clashes(puzzle.clues.patch, sheet, none).is_empty()
    or puzzle.clues.counts.any(count => standing_of(count, puzzle.clues, sheet, none) == :broken)

  expect is_finished(puzzle, sheet) == (tilt == rosette_tilts[feather % 7])
  expect is_finished(puzzle, sheet) != has_fault
}

// Each word has one feather's notes, and a dot is a feather with none.
fn noted(words: Str) -> Sheet {
  marks = words.split(' ').list().map(word => {
    Mark { notes: any_tilt.filter(tilt => word.contains("{tilt}")) }
  })

  Sheet { marks }
}

test "notes meet and break a count, but those that may be half written only meet it" {
  two_of_three = Count { row: 1, pose: 3, flashing: 2 }
  (middle_row, standing, while_noting_first) = each(
    ("12 234 15", Standing.open, Standing.open),
    ("24 234 15", Standing.met, Standing.met),
    ("24 234 3", Standing.broken, Standing.open),
    ("15 5 .", Standing.broken, Standing.open),
    ("3 15 1", Standing.broken, Standing.broken),
  )

  sheet = noted(". . {middle_row} . .")
  expect standing_of(two_of_three, rosette_clues(), sheet, none) == standing
  expect standing_of(two_of_three, rosette_clues(), sheet, 2) == while_noting_first
}

test "notes clash only if no two of them may touch, and not while they may be half written" {
  (patch, sheet) = (rosette_clues().patch, noted("12 5 45 . 1 . 345"))
  expect clashes(patch, sheet, none) == [(0, 1), (1, 4)]
  expect clashes(patch, sheet, 4) == [(0, 1)]
  expect clashes(patch, sheet, 1) == []
}

test "a tilt is never half written" {
  sheet = sheet_of([1, 5, 0, 0, 0, 0, 0])
  expect clashes(rosette_clues().patch, sheet, 0) == [(0, 1)]
  expect standing_of(Count { row: 0, pose: 3, flashing: 1 }, rosette_clues(), sheet, 0) == :broken
}
