// What the player has written on a throat so far. It may well be wrong.
import json { Json }
import ./look { Look, look_of }
import ./patch { Feather }
import ./tilt { Pose, Tilt }
import ./tilt_set { TiltSet, any_tilt, no_tilt }

// `notes` has the tilts that the player thinks are still possible, and is empty if they haven't
// said. They're kept under a tilt, so that they come back if it's erased.
pub data Mark is Json { tilt: Tilt? = none, notes: TiltSet = no_tilt }

pub data Sheet is Json { marks: List<Mark> }

pub fn Sheet.blank(size: Size) -> Sheet { Sheet { marks: List.filled(size, Mark {}) } }

pub fn Sheet.filled_with(tilts: [Tilt]) -> Sheet {
  Sheet { marks: tilts.map(tilt => Mark { tilt }) }
}

pub fn Sheet.tilt_of(self, feather: Feather) -> Tilt? { @marks.get(feather)?.tilt }

pub fn Sheet.options_of(self, feather: Feather) -> TiltSet {
  claim if feather < @marks.size { result == @marks[feather].options() }

  if @marks.get(feather) is some(mark) { mark.options() } else { any_tilt }
}

pub fn Sheet.set_count(self) -> Size { @marks.count(mark => mark.tilt is not none) }

pub fn Sheet.is_blank(self) -> Bool { @marks.all(mark => mark == Mark {}) }

pub fn Sheet.first_difference(self, other: Sheet) -> Feather? {
  for feather, mark in @marks {
    if other.marks.get(feather) != mark { return feather }
  }

  none
}

// The tilts that the player hasn't ruled out.
pub fn Mark.options(self) -> TiltSet {
  claim result != no_tilt
  claim every tilt: Tilt {
    is_noted = @notes == no_tilt or @notes.has(tilt)
    result.has(tilt) == (@tilt == tilt or (@tilt is none and is_noted))
  }

  if @tilt is some(tilt) { return TiltSet.of([tilt]) }
  if @notes == no_tilt { any_tilt } else { @notes }
}

pub fn Mark.look_in(self, pose: Pose) -> Look { look_of(@options(), pose) }

// If one option is left, the feather is set to it, and its notes stay underneath.
pub fn Mark.leaving(self, options: TiltSet) -> Mark {
  claim if options != no_tilt { result.options() == options }
  claim (result.tilt is not none) == (options.size() == 1)

  if options.tilts() is [tilt] { Mark { tilt, notes: @notes } } else { Mark { notes: options } }
}

// Choosing the tilt that a feather already has takes it off again.
pub fn Mark.toggle_tilt(edit self, tilt: Tilt) {
  @tilt = if @tilt == tilt { none } else { tilt }
}

// Notes don't show under a tilt, so on a feather that has one, this takes it off and adds the note.
pub fn Mark.toggle_note(edit self, tilt: Tilt) {
  is_wanted = @tilt is not none or not @notes.has(tilt)
  @notes = any_tilt.filter(other => if other == tilt { is_wanted } else { @notes.has(other) })
  @tilt = none
}

// The first erasing takes the tilt, and the second takes the notes.
pub fn Mark.erase(edit self) {
  claim self == Mark { notes: if old @tilt is none { no_tilt } else { old @notes } }

  if @tilt is not none { @tilt = none } else { @notes = no_tilt }
}
