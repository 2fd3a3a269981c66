// The canvas, which keeps its picture up to date and says where it's pointed at.
import browser
import ./paint/body { Coat }
import ./paint/picture { draw_picture }
import ./scene/camera { Camera }
import ./scene/layout { pose_facing }
import ./scene/motion { Motion }
import ./scene/point { Point }
import ./scene/scene { Scene }
import ./rules/tilt { Pose }

// All that one drawing of the picture depends on.
data Frame { scene: Scene, motion: Motion, size: Point, pixel_ratio: F64 }

pub view Stage(scene: Scene, on.turn: Pose) {
  live current = scene

  fn animate(canvas: HTMLCanvasElement) {
    var motion = Motion.at_rest(@current)
    var coat = Coat.of(@current.species)
    var drawn: Frame? = none
    var last_time = await Window.next_frame()
    loop {
      size = Point { x: F64(canvas.client_width), y: F64(canvas.client_height) }
      frame = Frame {
        scene: @current,
        motion,
        size,
        pixel_ratio: min(window.device_pixel_ratio, 2.0),
      }

      if coat.species != @current.species { coat = Coat.of(@current.species) }
      if drawn != frame { draw_frame(canvas, coat, frame) }
      drawn = frame

      now = await Window.next_frame()
      if Window.matches_media("(prefers-reduced-motion: reduce)") {
        motion = Motion.at_rest(@current)
      } else {
        motion.advance(@current, (now - last_time) / 1000.0)
      }

      last_time = now
    }
  }

  fn point_of(event: PointerEvent) -> Point {
    camera = Camera.fitting(Point { x: event.width, y: event.height }, 1.0)
    camera.to_scene(Point { x: event.x, y: event.y })
  }

  <canvas
    role="img"
    aria-label="A hummingbird in pose {scene.pose}"
    on.mount={await animate(element)}
    on.pointermove={on.turn(pose_facing(point_of(event).x))}
  ></canvas>
}

fn draw_frame(canvas: HTMLCanvasElement, coat: Coat, frame: Frame) {
  width = (frame.size.x * frame.pixel_ratio).round().to_int_clamped(1)
  height = (frame.size.y * frame.pixel_ratio).round().to_int_clamped(1)
  if canvas.width != width { canvas.width = width }
  if canvas.height != height { canvas.height = height }

  pen = canvas.get_context("2d") else return
  pen.set_transform(frame.pixel_ratio, 0, 0, frame.pixel_ratio, 0, 0)
  draw_picture(pen, frame.size, coat, frame.scene, frame.motion)
}
