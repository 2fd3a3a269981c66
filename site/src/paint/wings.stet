// The long feathers of the wings and the tail.
import browser
import ../scene/motion { Motion }
import ../scene/plumage { Plumage }
import ../scene/point { Point }
import ./pen { Pen, hsl, linear, placed, stroke_path }

// This is one long feather of a wing or the tail, 100 units long and pointing right.
const blade = "M0 -3 C30 -9 80 -9 97 -3 Q102 0 97 3 C80 8 30 7 0 3Z"

pub fn draw_wings(pen: Pen, plumage: Plumage, motion: Motion) {
  for side in [-1.0, 1.0] {
    pen.save()
    pen.scale(side, 1)

    // Real wings beat too fast to see, so each is a few faint copies that drift through the stroke.
    for ghost in 0..4 {
      angle = -0.52 + F64(ghost) * 0.2 + (motion.time * 9.0 + F64(ghost) * 1.7).sin() * 0.07
      pen.global_alpha = if ghost == 1 { 0.62 } else { 0.13 }
      placed(pen, Point { x: 195.0, y: 630.0 }, angle: angle, () => draw_wing(pen, plumage))
    }

    pen.restore()
  }
}

fn draw_wing(pen: Pen, plumage: Plumage) {
  colors = [hsl(plumage.back, 45.0, 20.0), "#55566b", "#a9a6bd"]
  for place in reverse 0..8 {
    draw_blade(pen, F64(place) * 0.075, 470.0 - F64(place) * 38.0, colors)
  }
}

pub fn draw_tail(pen: Pen, plumage: Plumage, motion: Motion) {
  colors = [hsl(plumage.back, 50.0, 26.0), hsl(plumage.back, 50.0, 24.0), "#1a2230", "#b9c6c6"]
  spread = 0.135 + (motion.time * 1.3).sin() * 0.015
  placed(pen, Point { y: 900.0 }, angle: 1.571 + motion.turn * 0.05, () => {
    for place in [-4.0, 4.0, -3.0, 3.0, -2.0, 2.0, -1.0, 1.0, 0.0] {
      draw_blade(pen, place * spread, 285.0, colors)
    }
  })
}

fn draw_blade(pen: Pen, angle: F64, length: F64, colors: [Text]) {
  placed(pen, Point {}, angle: angle, scale: length / 100.0, () => {
    pen.fill_style = linear(pen, Point {}, Point { x: 100.0 }, colors)
    pen.fill(Path2D(blade))
    stroke_path(pen, Path2D(blade), "rgb(8 16 20 / 0.55)", 0.35)
  })
}
