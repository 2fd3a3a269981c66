// Hints, which show the next step of reasoning from what the player has marked, and never a guess.
import ./clues { Clues }
import ./deduction { Fact, facts_of, findings, follows, is_spent, is_stuck, rules_out }
import ./patch { Feather }
import ./puzzle { Puzzle }
import ./row_sum { Finding, allows }
import ./sheet { Mark, Sheet }
import ./tilt { Tilt }
import ./tilt_set { TiltSet }

// A step's findings begin with the feather that it narrows most. `last_note` is for a feather whose
// notes leave only one tilt.
pub type Hint = mistake(Feather) | last_note(Finding) | step(Fact, List<Finding>)

// This is none once the throat is finished.
pub fn hint_for(puzzle: Puzzle, sheet: Sheet) -> Hint? {
  require sheet.marks.size == puzzle.answer.size

  claim never panics
  claim terminates

  // A player who hasn't finished is never left without a hint.
  claim (result is none) == every feather, tilt in puzzle.answer { sheet.tilt_of(feather) == tilt }

  // A mistake comes before anything else, so no step reasons from one.
  claim (result is some(:mistake(_)))
    == any feather, tilt in puzzle.answer { not sheet.marks[feather].options().has(tilt) }

  // A hint never blames a feather that's right, and never rules out a feather's true tilt.
  claim if result is some(:mistake(feather)) {
    feather < sheet.marks.size and not sheet.marks[feather].options().has(puzzle.answer[feather])
  }

  claim if result is some(:last_note(found)) { keeps_answer(found, puzzle) }
  claim if result is some(:step(_, all)) {
    every found in all { keeps_answer(found, puzzle) }
  }

  // It's never a guess, and it always tells the player something.
  claim if result is some(:last_note(found)) {
    sheet.tilt_of(found.feather) is none
      and found.left == sheet.marks[found.feather].options()
      and found.left.size() == 1
  }

  claim if result is some(:step(fact, all)) {
    is_step(fact, all, puzzle.clues, sheet.marks.map(mark => mark.options()))
  }

  options = sheet.marks.map(mark => mark.options())
  for feather, tilt in puzzle.answer {
    if not options[feather].has(tilt) { return :mistake(feather) }
  }

  for feather, left in options {
    if sheet.tilt_of(feather) is none and left.size() == 1 {
      return :last_note(Finding { feather, left })
    }
  }

  step = best_step(puzzle, options)
  prove if step is some(:step(_, all)) {
    options[all[0].feather].size() > 1 and sheet.tilt_of(all[0].feather) is none
  }

  step
}

spec fn keeps_answer(found: Finding, puzzle: Puzzle) -> Bool {
  puzzle.answer.get(found.feather) is some(tilt) and found.left.has(tilt)
}

// Each finding narrows its feather by just the tilts that the fact rules out.
spec fn is_step(fact: Fact, all: [Finding], clues: Clues, options: [TiltSet]) -> Bool {
  follows(fact, clues) and all.size > 0 and every found in all {
    options.get(found.feather) is some(before)
      and found.left.size() < before.size()
      and every tilt: Tilt {
        found.left.has(tilt)
          == (before.has(tilt) and not rules_out(fact, clues, options, found.feather, tilt))
      }
  }
}

// The best step comes nearest to settling a feather. Of those that tie, it narrows the most.
fn best_step(puzzle: Puzzle, options: [TiltSet]) -> Hint? {
  proved require allows(options, puzzle.answer)
  claim result is none
    or (result is some(:step(_, all)) and every found in all { keeps_answer(found, puzzle) })
  claim (result is none) == is_stuck(puzzle.clues, options)
  claim if result is some(:step(fact, all)) { is_step(fact, all, puzzle.clues, options) }

  facts = facts_of(puzzle.clues)
  var best: Hint? = none, best_rank = (6, 0)
  for done, fact in facts {
    invariant (best is none)
      == every earlier in facts[..done] { is_spent(earlier, puzzle.clues, options) }
    invariant best is not none or best_rank == (6, 0)

    all = findings(fact, puzzle.clues, options).sorted_by(found => found.left.size())
    first = all.first() else continue
    rank = (Int(first.left.size()), -all.size)
    if rank < best_rank { (best, best_rank) = (some(Hint.step(fact, all)), rank) }
  }

  best
}

// The feather that the hint is about.
pub fn Hint.feather(self) -> Feather {
  match self {
    :mistake(feather) => feather
    :last_note(found) => found.feather
    :step(_, all) => all[0].feather
  }
}

pub fn Hint.apply(self, edit sheet: Sheet) {
  claim @is_applied(old sheet, sheet)

  before = copy sheet.marks
  match self {
    :mistake(feather) => sheet.marks[feather].erase()
    :last_note(found) => sheet.marks[found.feather] = before[found.feather].leaving(found.left)
    :step(_, all) => for done, found in all {
      invariant are_written(all[..done], old sheet, sheet)

      sheet.marks[found.feather] = before[found.feather].leaving(found.left)
    }
  }
}

// A mistake loses its tilt, or else its notes. No feather changes unless the hint names it.
pub spec fn Hint.is_applied(self, before: Sheet, after: Sheet) -> Bool {
  match self {
    :mistake(wrong) => after.marks.size == before.marks.size
      and every feather, mark in before.marks {
        after.marks[feather]
          == if feather != wrong {
            mark
          } else if mark.tilt is none {
            Mark {}
          } else {
            Mark { notes: mark.notes }
          }
      }
    :last_note(found) => are_written([found], before, after)
    :step(_, all) => are_written(all, before, after)
  }
}

spec fn are_written(all: [Finding], before: Sheet, after: Sheet) -> Bool {
  after.marks.size == before.marks.size and every feather, mark in after.marks {
    if any found in all { found.feather == feather } {
      any found in all {
        found.feather == feather and shows(before.marks[feather], mark, found.left)
      }
    } else {
      mark == before.marks[feather]
    }
  }
}

// One tilt is set over the earlier notes, and more than one are noted.
spec fn shows(earlier: Mark, mark: Mark, left: TiltSet) -> Bool {
  if left.size() == 1 {
    mark.tilt is some(tilt) and left.has(tilt) and mark.notes == earlier.notes
  } else {
    mark == Mark { notes: left }
  }
}
