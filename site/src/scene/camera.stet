// Fits the scene to a canvas of any size.
import ./point { Point, mix }

// A point of the scene lands at `origin + point * scale`, in the page's pixels.
pub data Camera { origin: Point, scale: F64 }

const scene_width = 640.0

// Play needs only the flowers, the head and the throat. `retreat` is 0 for that, and 1 for the view
// of the whole bird.
const close_height = 900.0
const far_height = 1230.0

pub fn Camera.fitting(size: Point, retreat: F64) -> Camera {
  height = mix(close_height, far_height, retreat)
  scale = max(min(size.x / scene_width, size.y / height), 0.01)
  Camera { origin: Point { x: size.x / 2.0, y: (size.y - height * scale) / 2.0 }, scale }
}

pub fn Camera.to_page(self, point: Point) -> Point { @origin + point * @scale }

pub fn Camera.to_scene(self, point: Point) -> Point { (point - @origin) / @scale }
