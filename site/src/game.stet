// The state of play, and everything that the player can do to it.
import ./rules/patch { Feather }
import ./rules/review
import ./rules/setter { set_puzzle }
import ./rules/sheet { Sheet }
import ./rules/species { Bird }
import ./rules/tilt { Pose, Tilt, facing_forward }
import ./scene/layout { Layout }
import ./scene/scene { Overlay, Scene }

pub var bird = Bird { species: :bee, number: 1 }
pub var sheet = Sheet.blank(7)
pub var pose: Pose = facing_forward
pub var seen_poses: List<Pose> = [facing_forward]
pub var selected: Feather = 0

// While this is on, choosing a tilt only makes a note of it.
pub var is_noting = false

pub live puzzle = set_puzzle(@bird)
pub live is_finished = review.is_finished(@puzzle, @sheet)

live layout = Layout.of(@puzzle.clues.patch)

pub live scene = Scene {
  species: @bird.species,
  layout: @layout,
  sheet: @sheet,
  pose: @pose,
  is_on_show: @is_finished,
  overlay: Overlay.of(@puzzle.clues, @sheet, @pose, @selected),
}

pub fn turn_to(next: Pose) {
  @pose = next
  if not @seen_poses.has(next) { @seen_poses.push(next) }
}

pub fn select(feather: Feather) { @selected = feather }

pub fn toggle_noting() { @is_noting = not @is_noting }

pub fn choose(tilt: Tilt) {
  if @is_finished { return }
  edit mark = @sheet.marks[@selected]
  if @is_noting { mark.toggle_note(tilt) } else { mark.toggle_tilt(tilt) }
}

pub fn erase() {
  if not @is_finished { @sheet.marks[@selected].erase() }
}
