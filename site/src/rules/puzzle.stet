// A puzzle, which can be made only from clues that force every feather.
import ./clues { Clues, Count, solves }
import ./deduction { facts_of, findings }
import ./tally { allows }
import ./tilt { Tilt }
import ./tilt_set { TiltSet, any_tilt }

pub type Puzzle { pub readonly clues: Clues, pub readonly answer: List<Tilt> }
  claim solves(@answer, @clues)
  claim every other: List<Tilt> {
    if solves(other, @clues) { other == @answer }
  }

// This is none unless step-by-step reasoning leads from the clues to this answer.
pub fn Puzzle.of(clues: Clues, answer: [Tilt]) -> Puzzle? {
  claim if result is some(puzzle) { puzzle.clues == clues and puzzle.answer == answer }

  if not clues.are_solved_by(answer) { return none }
  options = deduce(clues)
  is_forced = every feather, tilt in answer { options[feather].is_only(tilt) }
  if is_forced { Puzzle { clues, answer } } else { none }
}

// The same puzzle with one count hidden, or none if it needs that count.
pub fn Puzzle.hiding(self, count: Count) -> Puzzle? { Puzzle.of(@clues.without(count), @answer) }

// Takes every step that there is, until none of them rules out any more.
fn deduce(clues: Clues) -> List<TiltSet> {
  claim result.size == clues.patch.size()
  claim every tilts: List<Tilt> {
    if solves(tilts, clues) { allows(result, tilts) }
  }

  facts = facts_of(clues)
  var options = List.filled(clues.patch.size(), any_tilt)
  var has_changed = true
  while has_changed {
    has_changed = false
    for fact in facts {
      for found in findings(fact, clues, options) {
        options[found.feather] = found.left
        has_changed = true
      }
    }
  }

  options
}
