// Hints, which show the next step of reasoning from what the player has marked, and never a guess.
import ./deduction { Fact, facts_of, findings }
import ./patch { Feather }
import ./puzzle { Puzzle }
import ./sheet { Mark, Sheet }
import ./tally { Finding, allows }
import ./tilt_set { TiltSet }

// A step's findings begin with the feather that it narrows most. `last_note` is for a feather whose
// notes leave only one tilt.
pub type Hint = mistake(Feather) | last_note(Finding) | step(Fact, List<Finding>)

// This is none once the throat is finished.
pub fn hint_for(puzzle: Puzzle, sheet: Sheet) -> Hint? {
  require sheet.marks.size == puzzle.answer.size

  // A hint never blames a feather that's right, and never rules out a feather's true tilt.
  claim if result is some(:mistake(feather)) {
    feather < sheet.marks.size and not sheet.marks[feather].options().has(puzzle.answer[feather])
  }

  claim if result is some(:last_note(found)) { keeps_answer(found, puzzle) }
  claim if result is some(:step(_, all)) {
    every found in all { keeps_answer(found, puzzle) }
  }

  options = sheet.marks.map(mark => mark.options())
  for feather, tilt in puzzle.answer {
    if not options[feather].has(tilt) { return :mistake(feather) }
  }

  for feather, left in options {
    if sheet.tilt_of(feather) is none and left.size() == 1 {
      return :last_note(Finding { feather, left })
    }
  }

  best_step(puzzle, options)
}

spec fn keeps_answer(found: Finding, puzzle: Puzzle) -> Bool {
  puzzle.answer.get(found.feather) is some(tilt) and found.left.has(tilt)
}

// The best step comes nearest to settling a feather. Of those that tie, it narrows the most.
fn best_step(puzzle: Puzzle, options: [TiltSet]) -> Hint? {
  proved require allows(options, puzzle.answer)
  claim result is none
    or (result is some(:step(_, all)) and every found in all { keeps_answer(found, puzzle) })

  var best: Hint? = none, best_rank = (6, 0)
  for fact in facts_of(puzzle.clues) {
    all = findings(fact, puzzle.clues, options).sorted_by(found => found.left.size())
    first = all.first() else continue
    rank = (Int(first.left.size()), -all.size)
    if rank < best_rank { (best, best_rank) = (some(Hint.step(fact, all)), rank) }
  }

  best
}

// The feather that the hint is about.
pub fn Hint.feather(self) -> Feather {
  match self {
    :mistake(feather) => feather
    :last_note(found) => found.feather
    :step(_, all) => all[0].feather
  }
}

pub fn Hint.apply(self, edit sheet: Sheet) {
  match self {
    :mistake(feather) => sheet.marks[feather].erase()
    :last_note(found) => sheet.marks[found.feather] = Mark.leaving(found.left)
    :step(_, all) => for found in all { sheet.marks[found.feather] = Mark.leaving(found.left) }
  }
}
