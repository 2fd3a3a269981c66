// The proof that hints alone finish a throat, whatever the player has put on it.
import ./hint { Hint, hint_for }
import ./puzzle { Puzzle }
import ./sheet { Mark, Sheet }
import ./tilt { Tilt }

// How many hints a feather could still need. A wrong tilt may have wrong notes under it.
spec fn distance(mark: Mark, true_tilt: Tilt) -> Int {
  if mark.tilt is some(tilt) {
    return if tilt == true_tilt { 0 } else { 7 }
  }

  if mark.options().has(true_tilt) { mark.options().size() } else { 6 }
}

// Taking a hint brings its feather nearer to its true tilt, and takes no other further away. So
// hints alone finish any sheet, with at most seven for each feather.
pub proof fn hints_make_progress(puzzle: Puzzle, before: Sheet, hint: Hint, after: Sheet) {
  require before.marks.size == puzzle.answer.size
  require hint_for(puzzle, before) == hint
  require hint.is_applied(before, after)
  claim every feather, tilt in puzzle.answer {
    distance(after.marks[feather], tilt) <= distance(before.marks[feather], tilt)
  }

  claim any feather, tilt in puzzle.answer {
    distance(after.marks[feather], tilt) < distance(before.marks[feather], tilt)
  }

  subject = match hint {
    :mistake(feather) => feather
    :last_note(found) => found.feather
    :step(_, all) => all[0].feather
  }

  prove distance(after.marks[subject], puzzle.answer[subject])
    < distance(before.marks[subject], puzzle.answer[subject])
}
