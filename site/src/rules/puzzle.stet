// A puzzle, which can be made only from clues that force every feather.
import ./clues { Clues, Count, solves }
import ./deduction { facts_of, findings, is_spent, is_stuck }
import ./tally { allows, are_within }
import ./tilt { Tilt }
import ./tilt_set { TiltSet, any_tilt }

pub type Puzzle { pub readonly clues: Clues, pub readonly answer: List<Tilt> }
  claim solves(@answer, @clues)
  claim every other: List<Tilt> {
    if solves(other, @clues) { other == @answer }
  }
  claim is_forced(@clues, @answer)

// However the steps are taken, they don't run out until each feather is down to its true tilt.
pub spec fn is_forced(clues: Clues, answer: [Tilt]) -> Bool {
  every options: List<TiltSet> {
    if allows(options, answer) and is_stuck(clues, options) {
      every feather, tilt in answer { options[feather].is_only(tilt) }
    }
  }
}

// This is none unless step-by-step reasoning leads from the clues to this answer.
pub fn Puzzle.of(clues: Clues, answer: [Tilt]) -> Puzzle? {
  claim (result is not none) == (solves(answer, clues) and is_forced(clues, answer))
  claim if result is some(puzzle) { puzzle.clues == clues and puzzle.answer == answer }

  if not clues.are_solved_by(answer) { return none }
  options = deduce(clues)
  is_settled = every feather, tilt in answer { options[feather].is_only(tilt) }
  if is_settled { Puzzle { clues, answer } } else { none }
}

// The same puzzle with one count hidden, or none if it needs that count.
pub fn Puzzle.hiding(self, count: Count) -> Puzzle? {
  claim if result is some(harder) {
    harder.answer == @answer and harder.clues == @clues.without(count)
  }

  Puzzle.of(@clues.without(count), @answer)
}

// The same puzzle with its counts of 0 hidden, apart from any that it needs.
pub fn Puzzle.hiding_zeros(self) -> Puzzle {
  var puzzle = copy self
  for count in @clues.counts {
    if count.flashing == 0 and puzzle.hiding(count) is some(harder) { puzzle = harder }
  }

  puzzle
}

// Takes every step that there is, until none of them rules out any more.
fn deduce(clues: Clues) -> List<TiltSet> {
  claim result.size == clues.patch.size()
  claim every tilts: List<Tilt> {
    if solves(tilts, clues) { allows(result, tilts) }
  }

  claim is_stuck(clues, result)
  claim is_above_every_end(clues, result)

  facts = facts_of(clues)
  var options = List.filled(clues.patch.size(), any_tilt)
  var has_changed = true
  while has_changed {
    invariant has_changed or is_stuck(clues, options)

    // Any step that's taken here can also be taken where the steps come in another order.
    invariant is_above_every_end(clues, options)

    has_changed = false
    for done, fact in facts {
      invariant has_changed or every earlier in facts[..done] { is_spent(earlier, clues, options) }

      for found in findings(fact, clues, options) {
        options[found.feather] = found.left
        has_changed = true
      }
    }
  }

  options
}

// Wherever else the steps might run out, they leave no tilt that these options lack.
spec fn is_above_every_end(clues: Clues, options: [TiltSet]) -> Bool {
  every end: List<TiltSet> {
    if end.size == options.size and is_stuck(clues, end) { are_within(end, options) }
  }
}
