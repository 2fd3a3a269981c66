// What's round the bird: the dusk behind it, and a vine with a flower for each pose.
import browser
import math { tau }
import ../rules/tilt { Pose, all_poses }
import ../scene/layout { flower_at, flower_radius }
import ../scene/motion { Motion, scatter }
import ../scene/plumage { plumage_of }
import ../scene/point { Point, mix }
import ../scene/scene { Scene }
import ./pen {
  Pen, cream, fill_circle, fill_glow, hsl, ink, linear, placed, radial, stroke_path, write,
}

const vine = "M-1100 150 C-760 110 -470 400 -272 172 Q-222 112 -158 82 Q0 18 158 82 Q222 112 272 172 C470 400 760 110 1100 150"
const leaf = "M0 0 C12 -20 44 -20 66 0 C44 16 12 16 0 0Z"
const petal = "M0 0 C-26 -12 -20 -36 0 -40 C20 -36 26 -12 0 0Z"

// The place and angle of each leaf on the right of the vine, which the left mirrors.
const leaves = [
  (62.0, 53.0, -0.55), (96.0, 62.0, 1.0), (212.0, 114.0, -0.5), (326.0, 221.0, -0.25),
  (372.0, 243.0, 1.1), (452.0, 258.0, -0.6), (530.0, 252.0, 0.7), (640.0, 224.0, -0.9),
  (760.0, 188.0, 0.5), (900.0, 156.0, -0.8),
]

pub fn draw_dusk(pen: Pen, size: Point) {
  sun = Point { x: size.x / 2.0, y: size.y * 0.16 }
  pen.fill_style =
    radial(pen, sun, max(size.x, size.y) * 1.05, ["#3f7068", "#17403f", "#0a2226", "#061317"])
  pen.fill_rect(0, 0, size.x, size.y)

  // These are spots of sky through the leaves, far out of focus.
  for spot in 0..26 {
    center = Point { x: scatter(spot) * size.x, y: scatter(spot + 100) * size.y * 0.9 }
    radius = mix(0.02, 0.075, scatter(spot + 200)) * size.y
    hue = mix(50.0, 170.0, scatter(spot + 300))
    colors = [0.05, 0.05, 0.055, 0.06, 0.0].map(alpha => hsl(hue, 70.0, 70.0, alpha))
    pen.fill_style = radial(pen, center, radius, colors)
    pen.fill_rect(center.x - radius, center.y - radius, radius * 2.0, radius * 2.0)
  }
}

pub fn draw_vine(pen: Pen, scene: Scene, motion: Motion) {
  stroke_path(pen, Path2D(vine), "#5d9a62", 3.5)
  for side in [-1.0, 1.0] {
    pen.save()
    pen.scale(side, 1)
    for (x, y, angle) in leaves {
      placed(pen, Point { x, y }, angle: angle, () => draw_leaf(pen))
    }

    pen.restore()
  }

  for pose in all_poses {
    attention = max(0.0, 1.0 - (motion.turn - F64(pose - 3)).abs())
    hue = plumage_of(scene.species).hue_of(pose)
    scale = flower_radius / 40.0 * mix(0.95, 1.25, attention)
    placed(pen, flower_at(pose), scale: scale, () => draw_flower(pen, pose, hue, attention))
  }
}

fn draw_leaf(pen: Pen) {
  pen.fill_style = linear(pen, Point {}, Point { x: 66.0 }, ["#1d5238", "#3f8a55"])
  pen.fill(Path2D(leaf))
  stroke_path(pen, Path2D("M0 0 Q30 -4 60 0"), "#17412d", 1.5)
}

// The flower that the bird is facing has all of its attention, and opens and brightens.
fn draw_flower(pen: Pen, pose: Pose, hue: F64, attention: F64) {
  fill_glow(pen, Point {}, 85.0, hue, attention * 0.6)
  (saturation, lightness) = (mix(48.0, 100.0, attention), mix(50.0, 68.0, attention))
  colors = [-30.0, -16.0, 0.0].map(shade => hsl(hue, saturation, lightness + shade))
  for place in 0..5 {
    placed(pen, Point {}, angle: tau * F64(place) / 5.0 + F64(pose - 3) * 0.4, () => {
      pen.fill_style = radial(pen, Point {}, 40.0, colors)
      pen.fill(Path2D(petal))
      stroke_path(pen, Path2D(petal), hsl(hue, 60.0, 22.0, 0.5), 1.0)
    })
  }

  is_faced = attention > 0.5
  fill_circle(pen, Point {}, 16.0, if is_faced { cream } else { ink })
  write(pen, "{pose}", Point {}, 21.0, if is_faced { ink } else { cream })
}
