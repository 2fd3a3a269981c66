// The whole picture, from the back to the front.
import browser
import ../scene/camera { Camera }
import ../scene/motion { Motion }
import ../scene/point { Point }
import ../scene/scene { Scene }
import ./pen { Pen, placed }
import ./throat { draw_throat }

pub fn draw_picture(pen: Pen, size: Point, scene: Scene, motion: Motion) {
  pen.fill_style = "#0b1f22"
  pen.fill_rect(0, 0, size.x, size.y)
  camera = Camera.fitting(size, motion.show)
  placed(pen, camera.origin, scale: camera.scale, () => draw_throat(pen, scene, motion))
}
