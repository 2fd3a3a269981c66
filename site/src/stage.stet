// The canvas, which keeps its picture up to date and answers the pointer.
import browser
import ./game
import ./paint/body { Coat }
import ./paint/picture { draw_picture }
import ./scene/camera { Camera }
import ./scene/layout { Target, pose_facing }
import ./scene/motion { Motion }
import ./scene/point { Point }
import ./scene/press { Press }
import ./scene/scene { Scene }

// All that one drawing of the picture depends on.
type Frame { scene: Scene, motion: Motion, size: Point, pixel_ratio: F64 }
  claim @motion.vanes.size == @scene.sheet.marks.size

// A tap that hits nothing picks a count within this many of the page's pixels.
const count_reach = 22.0

// The press of the mouse or of a lone finger, for as long as it's down.
var press: Press? = none
var is_over_target = false

// Whether the browser has wiped one of the canvases since the last frame.
var is_wiped = false

pub view Stage() {
  <canvas
    role="img"
    aria-label="A hummingbird in pose {game.pose}"
    class.pointing={@is_over_target and not game.scene.is_on_show}
    on.mount={
      watch_fingers(element)
      await animate(element)
    }
    on.pointerdown={put_down(event)}
    on.pointermove={move_pointer(event)}
    on.pointerup={lift(event)}
    on.pointercancel={@press = none}
    on.contextmenu={forget_press(event)}
  ></canvas>
  if game.scene.is_on_show {
    <p class="caption on-show">"The head follows your pointer."</p>
  } else if game.seen_poses.size == 1 {
    <p class="caption">"Pick a flower to turn the head."</p>
  }
}

fn camera_of(event: PointerEvent) -> Camera {
  retreat = if game.scene.is_on_show { 1.0 } else { 0.0 }
  Camera.fitting(Point { x: event.width, y: event.height }, retreat)
}

fn place_of(event: PointerEvent) -> Point { Point { x: event.x, y: event.y } }

fn target_at(place: Point, camera: Camera) -> Target? {
  game.scene.layout.target_near(camera.to_scene(place), count_reach / camera.scale)
}

fn face(event: PointerEvent) {
  game.turn_to(pose_facing(camera_of(event).to_scene(place_of(event)).x))
}

fn watch_fingers(canvas: HTMLCanvasElement) {
  // A second finger makes a pinch, even if it lands off the picture.
  document.on_pointerdown(event => if not event.is_primary { @press = none })

  // The browser makes up its mind later than a press does, and could scroll with a drag that bends.
  canvas.on_touchmove(
    event => if @press?.kind == :drag and not game.scene.is_on_show { event.prevent_default() },
    passive: false,
  )
}

fn put_down(event: PointerEvent) {
  is_first = browser.event_of(event.handle)?.as<browser.PointerEvent>()?.is_primary == true
  @press = if is_first { Press { pointer: event.id, start: place_of(event) } } else { none }
}

// Brings this pointer's press up to date, if it has one.
fn follow(event: PointerEvent) -> Press? {
  edit held = try @press
  if held.pointer != event.id { return none }
  held.move_to(place_of(event))
  held
}

// A bird on show always follows the pointer. In play it follows only a drag, so that the counts
// hold still while the player reaches for a feather or scrolls the page.
fn move_pointer(event: PointerEvent) {
  if follow(event)?.kind == :drag or game.scene.is_on_show { face(event) }
  @is_over_target = target_at(place_of(event), camera_of(event)) is not none
}

// The browser's menu takes the release of a mouse's button. A finger's long press opens none here.
fn forget_press(event: PointerEvent) {
  if not event.touch { @press = none }
}

fn lift(event: PointerEvent) {
  ended = follow(event) else return
  @press = none
  if ended.kind != :click { return }
  if game.scene.is_on_show { return face(event) }
  target = target_at(ended.start, camera_of(event)) else return
  match target {
    :flower(pose) => game.turn_to(pose)
    :feather(feather) => game.select(feather)
    :badge(row) => game.pick_row(row)
  }
}

fn animate(canvas: HTMLCanvasElement) {
  var motion = Motion.at_rest(game.scene)
  var coat = Coat()
  var drawn: Frame? = none
  var last_time: F64? = none

  // When the browser's graphics restart, each canvas comes back blank, and in its own time.
  for surface in [canvas, coat.trunk, coat.velvet] {
    surface.on_contextrestored(_ => @is_wiped = true)
  }

  loop {
    // A hidden tab waits here, and may have another bird by the time that it's seen.
    now = await Window.next_frame()
    scene = game.scene
    if @is_wiped { (coat.species, drawn, @is_wiped) = (none, none, false) }
    if coat.species != scene.species { coat.paint(scene.species) }
    if last_time is some(then) and not Window.matches_media("(prefers-reduced-motion: reduce)") {
      motion.advance(scene, (now - then) / 1000.0)
    } else {
      motion = Motion.at_rest(scene)
    }

    size = Point { x: F64(canvas.client_width), y: F64(canvas.client_height) }
    frame = Frame { scene, motion, size, pixel_ratio: min(window.device_pixel_ratio, 2.0) }
    if drawn != frame { draw_frame(canvas, coat, frame) }
    (drawn, last_time) = (frame, now)
  }
}

fn draw_frame(canvas: HTMLCanvasElement, coat: Coat, frame: Frame) {
  proved require coat.species == frame.scene.species

  width = (frame.size.x * frame.pixel_ratio).round().to_int_clamped(1)
  height = (frame.size.y * frame.pixel_ratio).round().to_int_clamped(1)
  if canvas.width != width { canvas.width = width }
  if canvas.height != height { canvas.height = height }

  pen = canvas.get_context("2d") else return
  pen.set_transform(frame.pixel_ratio, 0, 0, frame.pixel_ratio, 0, 0)
  draw_picture(pen, frame.size, coat, frame.scene, frame.motion)
}
