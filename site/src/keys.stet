// The keyboard. One list feeds both the keys and the help, so they can't disagree.
import widgets/shortcuts { Command }
import ./game
import ./rules/marking { Verdict }
import ./rules/patch { Heading }
import ./rules/tilt { Tilt, all_tilts, turned }

pub type Action =
  | choose(Tilt)
  | mark(Verdict)
  | move(Heading)
  | turn(steps: i8)
  | next_row
  | drop_row
  | note
  | erase
  | undo
  | redo
  | hint

pub live commands: List<Command<Action>> = all_tilts.map(
  tilt => command(:choose(tilt), "Tilt {tilt}", "{tilt}")
)
  + Heading.all.map(heading => command(:move(heading), "Move {heading.name}", heading.name))
  + [
    command(:turn(-1), "Turn left", "q"),
    command(:turn(1), "Turn right", "e"),
    command(:mark(:flashes), "Flashes", "f"),
    command(:mark(:black), "Black", "b"),
    command(:next_row, "Pick the next row", "r"),
    command(:drop_row, "Drop the row", "escape"),
    command(:note, "Notes", "n"),
    command(:erase, "Erase", "backspace"),
    command(:erase, "Erase", "delete"),
    command(:undo, "Undo", "mod+z"),
    command(:redo, "Redo", "mod+shift+z"),
    command(:hint, "Hint", "h"),
  ]

var listener = shortcuts.Listener()

fn command(id: Action, label: Str, keys: Str) -> Command<Action> { Command { id, label, keys } }

pub fn press(event: KeyEvent) {
  chosen = @listener.press(event, @commands) else return
  if event.repeat and not repeats(chosen) { return }
  if game.scene.is_on_show { admire(chosen) } else { play(chosen) }
}

// Whether a key that's held acts again. A second tilt would take back the first, and a second
// erasing would take the notes too.
table repeats(chosen: Action) -> Bool {
  :move(_) or :turn(_) or :undo or :redo                                       => true
  :choose(_) or :mark(_) or :next_row or :drop_row or :note or :erase or :hint => false
}

fn play(chosen: Action) {
  match chosen {
    :choose(tilt) => game.choose(tilt)
    :mark(verdict) => game.mark_as(verdict)
    :move(heading) => game.select(game.puzzle.clues.patch.moved(game.selected, heading))
    :turn(steps) => game.turn_to(turned(game.pose, steps))
    :next_row => game.pick_next_row()
    :drop_row => game.drop_row()
    :note => game.toggle_noting()
    :erase => game.erase()
    :undo => game.retrace(:back)
    :redo => game.retrace(:forward)
    :hint => game.show_hint()
  }
}

// A bird that's on show can only be turned.
fn admire(chosen: Action) {
  match chosen {
    :move(:left) => game.turn_to(turned(game.pose, -1))
    :move(:right) => game.turn_to(turned(game.pose, 1))
    :turn(steps) => game.turn_to(turned(game.pose, steps))
    else => {}
  }
}
