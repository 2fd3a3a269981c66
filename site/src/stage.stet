// The canvas, which keeps its picture up to date and answers the pointer.
import browser
import extra/gestures
import ./game
import ./paint/body { Coat }
import ./paint/picture { draw_picture }
import ./scene/camera { Camera }
import ./scene/layout { Target, pose_facing }
import ./scene/motion { Motion }
import ./scene/point { Point }
import ./scene/scene { Scene }

// All that one drawing of the picture depends on.
data Frame { scene: Scene, motion: Motion, size: Point, pixel_ratio: F64 }

// A tap that hits nothing picks a count within this many of the page's pixels.
const count_reach = 22.0

var pointers = gestures.Pointers.new()
var is_over_target = false

pub view Stage() {
  <canvas
    role="img"
    aria-label="A hummingbird in pose {game.pose}"
    class.pointing={@is_over_target and not game.scene.is_on_show}
    on.mount={await animate(element)}
    on.pointerdown={@pointers.press(event)}
    on.pointermove={move_pointer(event)}
    on.pointerup={if @pointers.lift(event) { tap(event) }}
    on.pointercancel={@pointers.cancel(event)}
    on.contextmenu={forget_press(event)}
  ></canvas>
  if game.scene.is_on_show {
    <p class="caption on-show">"The head follows your pointer."</p>
  } else if game.seen_poses.size == 1 {
    <p class="caption">"Pick a flower to turn the head."</p>
  }
}

fn camera_of(event: PointerEvent) -> Camera {
  retreat = if game.scene.is_on_show { 1.0 } else { 0.0 }
  Camera.fitting(Point { x: event.width, y: event.height }, retreat)
}

fn point_of(event: PointerEvent) -> Point {
  camera_of(event).to_scene(Point { x: event.x, y: event.y })
}

fn target_of(event: PointerEvent) -> Target? {
  game.scene.layout.target_near(point_of(event), count_reach / camera_of(event).scale)
}

// A bird on show always follows the pointer. In play it follows only a drag, so that the counts
// hold still while the player reaches for a feather.
fn move_pointer(event: PointerEvent) {
  is_dragging = @pointers.move(event) is not none
  if is_dragging or game.scene.is_on_show { game.turn_to(pose_facing(point_of(event).x)) }
  @is_over_target = target_of(event) is not none
}

// The browser's menu takes the release of a mouse's button. A finger's long press opens none here.
fn forget_press(event: PointerEvent) {
  if not event.touch { @pointers = gestures.Pointers.new() }
}

fn tap(event: PointerEvent) {
  if game.scene.is_on_show { return game.turn_to(pose_facing(point_of(event).x)) }
  target = target_of(event) else return
  match target {
    :flower(pose) => game.turn_to(pose)
    :feather(feather) => game.select(feather)
    :badge(row) => game.pick_row(row)
  }
}

fn animate(canvas: HTMLCanvasElement) {
  var motion = Motion.at_rest(game.scene)
  var coat = Coat.of(game.scene.species)
  var drawn: Frame? = none
  var last_time = await Window.next_frame()
  loop {
    if coat.species != game.scene.species { coat = Coat.of(game.scene.species) }
    size = Point { x: F64(canvas.client_width), y: F64(canvas.client_height) }
    frame = Frame {
      scene: game.scene,
      motion,
      size,
      pixel_ratio: min(window.device_pixel_ratio, 2.0),
    }

    if drawn != frame { draw_frame(canvas, coat, frame) }
    drawn = frame

    now = await Window.next_frame()
    if Window.matches_media("(prefers-reduced-motion: reduce)") {
      motion = Motion.at_rest(game.scene)
    } else {
      motion.advance(game.scene, (now - last_time) / 1000.0)
    }

    last_time = now
  }
}

fn draw_frame(canvas: HTMLCanvasElement, coat: Coat, frame: Frame) {
  width = (frame.size.x * frame.pixel_ratio).round().to_int_clamped(1)
  height = (frame.size.y * frame.pixel_ratio).round().to_int_clamped(1)
  if canvas.width != width { canvas.width = width }
  if canvas.height != height { canvas.height = height }

  pen = canvas.get_context("2d") else return
  pen.set_transform(frame.pixel_ratio, 0, 0, frame.pixel_ratio, 0, 0)
  draw_picture(pen, frame.size, coat, frame.scene, frame.motion)
}
