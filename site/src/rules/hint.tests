import ./review { is_finished }
import ./samples { rosette_clues, rosette_tilts }
import ./setter { set_puzzle }
import ./species { Bird, Species }
import ./tilt { Tilt }

fn rosette() -> Puzzle {
  Puzzle.of(rosette_clues(), rosette_tilts) else panic("the rosette is forced")
}

fn follow_hints(puzzle: Puzzle, edit sheet: Sheet) {
  while hint_for(puzzle, sheet) is some(hint) {
    before = copy sheet
    hint.apply(edit sheet)
    if sheet == before { panic("a hint changed nothing") }
  }
}

test "hints alone finish a bird of each species" {
  puzzle = set_puzzle(Bird { species: each(Species.all), number: each(1..4) })
  var sheet = Sheet.blank(puzzle.answer.size)
  follow_hints(puzzle, edit sheet)
  expect is_finished(puzzle, sheet)
}

test "hints finish a bird whose zeros are hidden, and never cite one" {
  puzzle = set_puzzle(Bird { species: each(Species.all), number: each(1..4) }).hiding_zeros()
  var sheet = Sheet.blank(puzzle.answer.size)
  while hint_for(puzzle, sheet) is some(hint) {
    if hint is :step(:turn(from, _), _) { expect puzzle.clues.counts.has(from) }
    if hint is :step(:count(count) | :turn(_, count), _) { expect puzzle.clues.counts.has(count) }
    hint.apply(edit sheet)
  }

  expect is_finished(puzzle, sheet)
}

test "hints finish a throat whatever the player has put on it" (marks: [(Tilt?, List<Tilt>); 7]) {
  var sheet = Sheet { marks: marks.map(((tilt, notes)) => Mark { tilt, notes: TiltSet.of(notes) }) }
  follow_hints(rosette(), edit sheet)
  expect is_finished(rosette(), sheet)
}

test "a wrong tilt, or notes that leave out the right one, come before any step" {
  var sheet = Sheet.blank(7)
  sheet.marks[4] = each(Mark { tilt: 4 }, Mark { notes: TiltSet.of([3, 4]) })
  expect hint_for(rosette(), sheet) == :mistake(4)
}
