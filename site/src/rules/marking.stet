// What Flashes and Black write. Nothing here is given the puzzle, so they can't consult the answer.
import ./look { all_flash, none_flashes }
import ./patch { Feather }
import ./sheet { Mark, Sheet }
import ./tilt { Pose, Tilt, flashes }

// What the player says of some feathers, in one pose.
pub type Verdict = flashes | black

pub fn mark_feathers(edit sheet: Sheet, feathers: [Feather], verdict: Verdict, pose: Pose) {
  claim sheet.marks.size == old sheet.marks.size
  claim every feather, before in old sheet.marks {
    if feathers.has(feather) and is_undecided(before, pose) {
      is_narrowed(before, sheet.marks[feather], verdict, pose)
    } else {
      sheet.marks[feather] == before
    }
  }

  // No tilt that the player ruled out comes back, and no feather is left with none.
  claim every feather, after in sheet.marks {
    after.options().is_within((old sheet).marks[feather].options())
      and any tilt: Tilt { after.options().has(tilt) }
  }

  sheet.marks = List.filled_by(sheet.marks.size, feather => {
    mark = sheet.marks[feather]
    if feathers.has(feather) { narrowed(mark, verdict, pose) } else { mark }
  })
}

fn narrowed(mark: Mark, verdict: Verdict, pose: Pose) -> Mark {
  claim if is_undecided(mark, pose) {
    is_narrowed(mark, result, verdict, pose)
  } else {
    result == mark
  }

  if mark.look_in(pose) != :undecided { return mark }
  mark.leaving(mark.options().filter(tilt => flashes(tilt, pose) == (verdict == :flashes)))
}

spec fn is_undecided(mark: Mark, pose: Pose) -> Bool {
  not all_flash(mark.options(), pose) and not none_flashes(mark.options(), pose)
}

// Just the options that fit the verdict are left, and the feather is set if that's only one.
spec fn is_narrowed(before: Mark, after: Mark, verdict: Verdict, pose: Pose) -> Bool {
  (after.tilt is not none) == (after.options().size() == 1)
    and (after.tilt is none or after.notes == before.notes)
    and every tilt: Tilt {
      fits = ((tilt - pose).abs() <= 1) == (verdict == :flashes)
      after.options().has(tilt) == (before.options().has(tilt) and fits)
    }
}
