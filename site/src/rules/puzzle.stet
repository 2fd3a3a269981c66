// A puzzle, which can be made only from clues that force every feather.
import ./clues { Clues, Count, solves }
import ./deduction { facts_of, findings, is_spent, is_stuck }
import ./row_sum { allows, are_within }
import ./tilt { Tilt }
import ./tilt_set { TiltSet, any_tilt }

pub type Puzzle { pub readonly clues: Clues, pub readonly answer: List<Tilt> }
  claim solves(@answer, @clues)
  claim every other: List<Tilt> {
    if solves(other, @clues) { other == @answer }
  }
  claim is_forced(@clues, @answer)

// However the steps are taken, they don't run out until each feather is down to its true tilt.
pub spec fn is_forced(clues: Clues, answer: [Tilt]) -> Bool {
  every options: List<TiltSet> {
    if allows(options, answer) and is_stuck(clues, options) {
      every feather, tilt in answer { options[feather].is_only(tilt) }
    }
  }
}

// So a count that's needed stays needed when others are hidden.
proof fn more_counts_still_force(fewer: Clues, more: Clues, answer: [Tilt]) {
  about is_forced(fewer, answer), is_forced(more, answer)

  require fewer.is_within(more) and is_forced(fewer, answer)

  claim is_forced(more, answer)
}

// This is none unless step-by-step reasoning leads from the clues to this answer.
pub fn Puzzle.of(clues: Clues, answer: [Tilt]) -> Puzzle? {
  claim (result is not none) == (solves(answer, clues) and is_forced(clues, answer))
  claim if result is some(puzzle) { puzzle.clues == clues and puzzle.answer == answer }

  if not clues.are_solved_by(answer) { return none }
  options = deduce(clues)
  is_settled = every feather, tilt in answer { options[feather].is_only(tilt) }
  if is_settled { Puzzle { clues, answer } } else { none }
}

// Without this count, the others wouldn't force every feather.
spec fn Puzzle.needs(self, count: Count) -> Bool { not is_forced(@clues.without(count), @answer) }

// The same puzzle with one count hidden, or none if it needs that count.
pub fn Puzzle.hiding(self, count: Count) -> Puzzle? {
  claim (result is none) == @needs(count)
  claim if result is some(harder) {
    harder.answer == @answer and harder.clues == @clues.without(count)
  }

  Puzzle.of(@clues.without(count), @answer)
}

// The same puzzle with its counts of 0 hidden, apart from any that it needs.
pub fn Puzzle.hiding_zeros(self) -> Puzzle {
  claim result.answer == @answer and result.clues.is_within(@clues)
  claim every count in @clues.counts { count.flashing == 0 or result.clues.counts.has(count) }
  claim every count in result.clues.counts { count.flashing != 0 or result.needs(count) }

  // A puzzle that can do without all of its zeros is left with none.
  claim every fewer: Clues {
    has_no_zero = every count in fewer.counts { count.flashing != 0 }
    if has_no_zero and fewer.is_within(@clues) and is_forced(fewer, @answer) {
      every count in result.clues.counts { count.flashing != 0 }
    }
  }

  var puzzle = copy self
  for done, count in @clues.counts {
    invariant every earlier in @clues.counts[..done] {
      if earlier.flashing == 0 and puzzle.clues.counts.has(earlier) { puzzle.needs(earlier) }
    }

    if count.flashing == 0 and puzzle.hiding(count) is some(harder) { puzzle = harder }
  }

  puzzle
}

// Takes every step that there is, until none of them rules out any more.
fn deduce(clues: Clues) -> List<TiltSet> {
  claim result.size == clues.patch.size()
  claim every tilts: List<Tilt> {
    if solves(tilts, clues) { allows(result, tilts) }
  }

  claim is_stuck(clues, result)
  claim is_above_every_end(clues, result)

  facts = facts_of(clues)
  var options = List.filled(clues.patch.size(), any_tilt)
  var has_changed = true
  while has_changed {
    invariant has_changed or is_stuck(clues, options)

    // Any step that's taken here can also be taken where the steps come in another order.
    invariant is_above_every_end(clues, options)

    has_changed = false
    for done, fact in facts {
      invariant has_changed or every earlier in facts[..done] { is_spent(earlier, clues, options) }

      for found in findings(fact, clues, options) {
        options[found.feather] = found.left
        has_changed = true
      }
    }
  }

  options
}

// Wherever else the steps might run out, they leave no tilt that these options lack.
spec fn is_above_every_end(clues: Clues, options: [TiltSet]) -> Bool {
  every end: List<TiltSet> {
    if end.size == options.size and is_stuck(clues, end) { are_within(end, options) }
  }
}
