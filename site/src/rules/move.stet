// Every way in which the player can change a sheet, apart from Undo and Redo.
import ./hint { Hint }
import ./marking { Verdict, mark_feathers }
import ./patch { Feather }
import ./sheet { Sheet }
import ./tilt { Pose, Tilt }

// Starting over erases only the sheet that the player agreed to lose.
pub type Move =
  | tilt(Feather, Tilt)
  | note(Feather, Tilt)
  | erase(Feather)
  | mark(List<Feather>, Verdict, Pose)
  | take_hint(Hint)
  | start_over(agreed: Sheet)

pub fn Move.made_on(self, sheet: Sheet) -> Sheet {
  // However a feather gets its tilt, the notes that it had stay underneath.
  claim result.marks.size == sheet.marks.size
  claim every feather, mark in result.marks {
    mark.tilt is none or mark.notes == sheet.marks[feather].notes
  }

  var changed = copy sheet
  match self {
    :tilt(feather, tilt) => changed.marks[feather].toggle_tilt(tilt)
    :note(feather, tilt) => changed.marks[feather].toggle_note(tilt)
    :erase(feather) => changed.marks[feather].erase()
    :mark(feathers, verdict, pose) => mark_feathers(edit changed, feathers, verdict, pose)
    :take_hint(hint) => hint.apply(edit changed)
    :start_over(agreed) => if sheet == agreed { changed = Sheet.blank(sheet.marks.size) }
  }

  changed
}
