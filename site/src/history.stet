// The steps that Undo and Redo can take on one bird's sheet.
import extra/undo
import ./rules/sheet { Sheet }

pub type Way = back | forward

// `present` is the sheet that the steps lead back and forward from.
pub type History { steps: undo.History<Sheet>, present: Sheet? }

pub fn History.new() -> History { History { steps: undo.History<Sheet>.new(), present: none } }

pub fn History.can_go(self, way: Way) -> Bool {
  match way {
    :back => @steps.can_undo()
    :forward => @steps.can_redo()
  }
}

// If another tab has changed the sheet, the steps are forgotten, since they would erase its work.
pub fn History.follow(edit self, sheet: Sheet) {
  if @present != sheet { @steps.clear() }
  @present = sheet
}

pub fn History.record(edit self, before: Sheet, after: Sheet) {
  @follow(before)
  @steps.record(before)
  @present = after
}

// The sheet that's one step from this one, if there's a step to take.
pub fn History.go(edit self, way: Way, from: Sheet) -> Sheet? {
  @follow(from)
  var version = copy from
  has_gone = match way {
    :back => @steps.undo(edit version)
    :forward => @steps.redo(edit version)
  }

  @present = version
  if has_gone { version } else { none }
}
