// The state of play, and everything that the player can do to it.
import ./address
import ./history { History, Way }
import ./journal { Entry }
import ./rules/hint { Hint, hint_for }
import ./rules/marking { Verdict }
import ./rules/move { Move }
import ./rules/patch { Feather }
import ./rules/review { Tally, Warnings }
import ./rules/setter { set_puzzle }
import ./rules/sheet { Sheet }
import ./rules/species { Bird }
import ./rules/tilt { Pose, Tilt, all_poses, facing_forward, turned }
import ./saved
import ./scene/layout { Layout }
import ./scene/scene { Focus, Overlay, Scene }
import ./zero_switch

pub var bird = address.starting_bird
pub var is_welcoming = saved.journal.is_empty()
pub var pose: Pose = facing_forward
pub var selected: Feather = 0

// The selected feather is always on this row.
pub var picked_row: Size? = none

// Whether the player has turned the head since the sheet last changed.
var is_led = false

// While this is on, choosing a tilt only makes a note of it.
pub var is_noting = false

// The feather whose notes may be half written.
pub live noting: Feather? = if @is_noting { @selected } else { none }

var history = History()

// A hint, and what it was worked out from.
data Offer { hint: Hint, sheet: Sheet, switch_turns: Int }

var offer: Offer? = none

live puzzle_as_set = set_puzzle(@bird)
pub live puzzle = if zero_switch.is_on { @puzzle_as_set.hiding_zeros() } else { @puzzle_as_set }
live entry = saved.journal.entry_for(@bird)
live layout = Layout.of(@puzzle.clues.patch)

pub live sheet = @entry.sheet
pub live seen_poses = all_poses.filter(other => other == @pose or @entry.seen_poses.has(other))
pub live is_finished = review.is_finished(@puzzle, @sheet)
pub live warnings = Warnings.of(@puzzle.clues, @sheet, @noting)
pub live can_undo = @history.can_go(:back)
pub live can_redo = @history.can_go(:forward)

// The feathers that Flashes and Black act on.
live in_hand: List<Feather> = if @picked_row is some(row) {
  @puzzle.clues.patch.rows[row].feathers
} else {
  [@selected]
}

pub live tally = Tally.of(@in_hand, @pose, @sheet)
pub live can_mark = @tally.undecided > 0

// The hint that's showing. It goes when the sheet or the counts change, in this tab or another, and
// when a feather or a row is picked.
pub live hint = if @offer is some(offer) and is_current(offer) { some(offer.hint) } else { none }

fn is_current(offer: Offer) -> Bool {
  offer.sheet == @sheet and offer.switch_turns == zero_switch.turns
}

pub live scene = if @is_welcoming { Scene { ..@showcase, pose: @pose } } else { @puzzle_scene }

// The welcome gives away this bird's answer, so it's one that few players will reach.
live showcase = Scene.of_finished(Bird { species: :fiery, number: 2027 })

live puzzle_scene = Scene {
  species: @bird.species,
  layout: @layout,
  sheet: @sheet,
  pose: @pose,
  is_on_show: @is_finished,
  overlay: Overlay.of(@puzzle.clues, @sheet, @pose, @focus, @warnings),
}

live focus = Focus { selected: @selected, picked_row: @picked_row, noting: @noting, hint: @hint }

// A bird on show looks from flower to flower until the player turns it.
task look_about {
  run while @scene.is_on_show and not @is_led

  var step: i8 = 1
  loop {
    await sleep(1100ms)
    if Window.matches_media("(prefers-reduced-motion: reduce)") { continue }
    if turned(@pose, step) == @pose { step = -step }
    @pose = turned(@pose, step)
  }
}

// Play starts facing forward, since the notebook doesn't keep a pose that the bird took by itself.
task face_forward {
  run while not @scene.is_on_show

  @pose = facing_forward
}

// Undo and Redo are disabled as soon as another tab changes the sheet.
task follow_sheet {
  restart on @sheet

  @history.follow(@sheet)
}

// An old hint mustn't come back if its sheet does.
task drop_old_offer {
  run while @offer is not none and @hint is none

  dismiss_hint()
}

// This tab or another may be the one that finishes.
task drop_row_at_finish {
  run while @is_finished

  drop_row()
}

// This also ends the welcome.
pub fn open(next: Bird) {
  if next != @bird {
    (@bird, @pose, @is_noting) = (next, facing_forward, false)
    select(0)
    @history = History()
  }

  @is_welcoming = false
  saved.record_opening(next)
  address.show(next)
}

pub fn turn_to(next: Pose) {
  (@pose, @is_led) = (next, true)
  if @is_welcoming or @entry.seen_poses.has(next) { return }
  saved.revise(@bird, newest => Entry { ..newest, seen_poses: newest.seen_poses + [next] })
}

pub fn select(feather: Feather) { (@selected, @picked_row, @offer) = (feather, none, none) }

pub fn pick_row(row: Size) {
  select(@puzzle.clues.patch.rows[row].feathers[0])
  @picked_row = row
}

pub fn pick_next_row() {
  (@picked_row, @offer) = (@puzzle.clues.patch.row_after(@picked_row, @selected), none)
}

pub fn drop_row() { @picked_row = none }

pub fn toggle_noting() { @is_noting = not @is_noting }

// Every change to the sheet is saved by this. `change` is given the newest sheet, which another tab
// may have changed unseen, and returns none to leave it alone.
fn revise_sheet(change: fn(Sheet) -> Sheet?) {
  saved.revise(@bird, newest => {
    changed = try change(newest.sheet)
    @is_led = false
    address.forget_bad_link()
    newest.with_sheet(changed, review.is_finished(@puzzle, changed))
  })
}

// Makes a move as one step for Undo. If it would alter a mark that the player hasn't seen, it's
// dropped, and they see that mark instead.
fn make(move: Move) {
  shown = copy @sheet
  revise_sheet(newest => {
    if not is_allowed(move) { return none }
    changed = move.made_on(newest)
    alters_unseen = any feather, mark in newest.marks {
      mark != shown.marks[feather] and mark != changed.marks[feather]
    }

    if alters_unseen or changed == newest { return none }
    @history.record(newest, changed)
    changed
  })
}

// By the time of a move, another tab may have finished the throat or put the hint out of date.
fn is_allowed(move: Move) -> Bool {
  match move {
    :start_over(_) => true
    :take_hint(_) => @hint is not none
    else => not @is_finished
  }
}

pub fn choose(tilt: Tilt) {
  make(if @is_noting { :note(@selected, tilt) } else { :tilt(@selected, tilt) })
}

pub fn mark_as(verdict: Verdict) {
  if @can_mark { make(:mark(@in_hand, verdict, @pose)) }
}

pub fn erase() { make(:erase(@selected)) }

// A tab that missed another's save learns only now that the sheet isn't the one that it showed.
pub fn start_over(shown: Sheet) { make(:start_over(shown)) }

// Undo or Redo. This selects the feather that changes, so that the player sees what was undone.
pub fn retrace(way: Way) {
  revise_sheet(newest => {
    version = try @history.go(way, newest)
    @selected = version.first_difference(newest) else @selected
    if not @in_hand.has(@selected) { drop_row() }
    version
  })
}

// The head turns through the poses that the hint speaks of, so that their counts are in the
// notebook.
pub fn show_hint() {
  found = hint_for(@puzzle, @sheet) else return
  select(found.feather())
  @offer = Offer { hint: found, sheet: @sheet, switch_turns: zero_switch.turns }
  if found is :step(:turn(from, _), _) { turn_to(from.pose) }
  if found is :step(:count(count) | :turn(_, count), _) { turn_to(count.pose) }
}

pub fn apply_hint() {
  if @hint is some(hint) { make(:take_hint(hint)) }
}

pub fn dismiss_hint() { @offer = none }
