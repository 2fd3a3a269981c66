// What the mouse and fingers do on the picture.
import browser
import ./game
import ./scene/camera { Camera }
import ./scene/layout { Target, pose_facing }
import ./scene/point { Point }
import ./scene/press { Press }

// A tap that hits nothing picks a count within this many of the page's pixels.
const count_reach = 22.0

// The press of the mouse or of a lone finger, for as long as it's down.
var press: Press? = none
pub var is_over_target = false

pub fn watch_fingers(canvas: HTMLCanvasElement) {
  // A second finger makes a pinch, wherever it lands. The document hears of it after the canvas
  // has, so this also ends a press that the second finger has just begun.
  document.on_pointerdown(event => if not event.is_primary { end_press() })

  // The browser makes up its mind later than a press does, and could scroll with a drag that bends.
  canvas.on_touchmove(
    event => if @press?.kind == :drag and not game.scene.is_on_show { event.prevent_default() },
    passive: false,
  )
}

pub fn begin_press(event: PointerEvent) {
  @press = Press { pointer: event.id, start: place_of(event) }
}

// Every press ends here. Only one that's lifted can be a click.
pub fn end_press() { @press = none }

// A bird on show always follows the pointer. In play it follows only a drag, so that the counts
// hold still while the player reaches for a feather or scrolls the page.
pub fn move(event: PointerEvent) {
  if follow(event)?.kind == :drag or game.scene.is_on_show { face(event) }
  @is_over_target = target_at(place_of(event), camera_of(event)) is not none
}

pub fn lift(event: PointerEvent) {
  ended = follow(event) else return
  end_press()
  if ended.kind != :click { return }
  if game.scene.is_on_show { return face(event) }
  target = target_at(ended.start, camera_of(event)) else return
  match target {
    :flower(pose) => game.turn_to(pose)
    :feather(feather) => game.select(feather)
    :badge(row) => game.pick_row(row)
  }
}

// The browser's menu takes the release of a mouse's button. A finger's long press opens none here.
pub fn open_menu(event: PointerEvent) {
  if not event.touch { end_press() }
}

// Brings this pointer's press up to date, if it has one.
fn follow(event: PointerEvent) -> Press? {
  edit held = try @press
  if held.pointer != event.id { return none }
  held.move_to(place_of(event))
  held
}

fn face(event: PointerEvent) {
  game.turn_to(pose_facing(camera_of(event).to_scene(place_of(event)).x))
}

fn target_at(place: Point, camera: Camera) -> Target? {
  game.scene.layout.target_near(camera.to_scene(place), count_reach / camera.scale)
}

fn camera_of(event: PointerEvent) -> Camera {
  retreat = if game.scene.is_on_show { 1.0 } else { 0.0 }
  Camera.fitting(Point { x: event.width, y: event.height }, retreat)
}

fn place_of(event: PointerEvent) -> Point { Point { x: event.x, y: event.y } }
