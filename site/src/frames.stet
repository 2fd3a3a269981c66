// Keeps the canvas's picture up to date, a frame at a time.
import browser
import ./game
import ./paint/body { Coat }
import ./paint/picture { draw_picture }
import ./scene/motion { Motion }
import ./scene/point { Point }
import ./scene/scene { Scene }

// All that one drawing of the picture depends on.
type Frame { scene: Scene, motion: Motion, size: Point, pixel_ratio: F64 }
  claim @motion.vanes.size == @scene.sheet.marks.size

// Whether the browser has wiped one of the canvases since the last frame.
var is_wiped = false

pub fn animate(canvas: HTMLCanvasElement) {
  var motion = Motion.at_rest(game.scene)
  var coat = Coat()
  var drawn: Frame? = none
  var last_time: F64? = none

  // When the browser's graphics restart, each canvas comes back blank, and in its own time.
  for surface in [canvas, coat.trunk, coat.velvet] {
    surface.on_contextrestored(_ => @is_wiped = true)
  }

  loop {
    // A hidden tab waits here, and may have another bird by the time that it's seen.
    now = await Window.next_frame()
    scene = game.scene
    if @is_wiped or coat.species != scene.species { coat.paint(scene.species) }
    if last_time is some(then) and not Window.matches_media("(prefers-reduced-motion: reduce)") {
      motion.advance(scene, (now - then) / 1000.0)
    } else {
      motion = Motion.at_rest(scene)
    }

    size = Point { x: F64(canvas.client_width), y: F64(canvas.client_height) }
    frame = Frame { scene, motion, size, pixel_ratio: min(window.device_pixel_ratio, 2.0) }
    if @is_wiped or drawn != frame { draw_frame(canvas, coat, frame) }
    (drawn, last_time, @is_wiped) = (frame, now, false)
  }
}

fn draw_frame(canvas: HTMLCanvasElement, coat: Coat, frame: Frame) {
  proved require coat.species == frame.scene.species

  width = (frame.size.x * frame.pixel_ratio).round().to_int_clamped(1)
  height = (frame.size.y * frame.pixel_ratio).round().to_int_clamped(1)
  if canvas.width != width { canvas.width = width }
  if canvas.height != height { canvas.height = height }

  pen = canvas.get_context("2d") else return
  pen.set_transform(frame.pixel_ratio, 0, 0, frame.pixel_ratio, 0, 0)
  draw_picture(pen, frame.size, coat, frame.scene, frame.motion)
}
