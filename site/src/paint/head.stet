// The head, which is a ball that turns. Places on it are given as on a globe, in radians from the
// base of the bill.
import browser
import math { pi }
import ../rules/tilt { Pose }
import ../scene/layout { flower_at }
import ../scene/motion { scatter }
import ../scene/plumage { Plumage }
import ../scene/point { Point, mix }
import ./body { draw_scale }
import ./pen { Pen, fill_circle, linear, placed, radial, stroke_path, trace_circle }

const radius = 160.0
const radians_per_step = 0.46

// How far the head is tipped back, to show the throat.
const lift = 0.3

// `facing` is 1 for a place that's straight toward us, and 0 or less for one that's out of sight.
data Seen { at: Point, facing: F64 }

fn center_of(turn: F64) -> Point { Point { x: turn * 5.0, y: 362.0 } }

fn seen(turn: F64, east: F64, north: F64) -> Seen {
  (side, up, ahead) = (east.sin() * north.cos(), north.sin(), east.cos() * north.cos())
  (tipped_up, tipped_ahead) =
    (up * lift.cos() + ahead * lift.sin(), ahead * lift.cos() - up * lift.sin())
  yaw = turn * radians_per_step
  across = side * yaw.cos() + tipped_ahead * yaw.sin()
  Seen {
    at: center_of(turn) + Point { x: across, y: -tipped_up } * radius,
    facing: tipped_ahead * yaw.cos() - side * yaw.sin(),
  }
}

pub fn chin_at(turn: F64) -> Point { seen(turn, 0.0, 0.05).at }

pub fn draw_head(pen: Pen, plumage: Plumage, turn: F64) {
  center = center_of(turn)
  pen.save()
  trace_circle(pen, center, radius)
  pen.clip()
  for ring in -4..=11 { draw_ring_of_scales(pen, plumage, turn, ring) }
  pen.restore()
}

fn draw_ring_of_scales(pen: Pen, plumage: Plumage, turn: F64, ring: Int) {
  north = F64(ring) * 0.135
  count = (north.cos() * 18.0).round().to_int_clamped(3, 18)

  // Those at the back go first, so that the nearer scales overlap them.
  places = List.filled_by(count * 2, place => place - count)
  for place in places.sorted_by(
    place => -(F64(place) * pi / F64(count) + turn * radians_per_step).abs()
  ) {
    east = (F64(place) + F64(ring.floor_mod(2)) / 2.0) * pi / F64(count)
    spot = seen(turn, east, north)
    if spot.facing < -0.1 { continue }
    chance = scatter(ring * 37 + place)
    is_crown = north + chance * 0.2 > 0.3 + east.abs() * 0.16
    hue = (if is_crown { plumage.crown } else { plumage.back }) + (chance - 0.5) * 28.0
    lightness = mix(19.0, 33.0, spot.facing) + chance * 9.0 + max(north, 0.0) * 10.0
    placed(
      pen,
      spot.at,
      scale: 0.95,
      () => draw_scale(pen, hue, if is_crown { 64.0 } else { 52.0 }, lightness),
    )
  }
}

pub fn draw_face(pen: Pen, turn: F64) {
  for side in [-1.0, 1.0] { draw_eye(pen, turn, side) }
  draw_bill(pen, turn)
}

fn draw_eye(pen: Pen, turn: F64, side: F64) {
  eye = seen(turn, side * 0.66, 0.02)
  if eye.facing < 0.12 { return }

  // A dark stripe runs from the bill to the eye, and most hummingbirds have a white spot behind it.
  (base, spot) = (chin_at(turn), seen(turn, side * 0.9, -0.05))
  pen.line_cap = :round
  stroke_path(pen, Path2D("M{base.x} {base.y} L{eye.at.x} {eye.at.y}"), "rgb(8 12 14 / 0.45)", 20.0)
  if spot.facing > 0.3 {
    fill_circle(pen, spot.at, 3.0 + 6.0 * spot.facing, "#eef3ea")
  }

  placed(pen, eye.at, () => {
    pen.scale(mix(0.45, 1.0, eye.facing), 1)
    fill_circle(pen, Point {}, 26.0, "#0a1412")
    pen.fill_style = radial(pen, Point { y: 14.0 }, 24.0, ["#54341f", "#020203"])
    trace_circle(pen, Point {}, 21.0)
    pen.fill()
    pen.stroke_style = "rgb(220 235 220 / 0.4)"
    pen.line_width = 1.5
    pen.stroke()
    fill_circle(pen, Point { x: -6.0, y: -8.0 }, 6.5, "white")
    fill_circle(pen, Point { x: 8.0, y: 7.0 }, 2.5, "rgb(255 255 255 / 0.6)")
  })
}

// The bill stops just short of the flower that it points at, and sweeps from one to the next.
fn draw_bill(pen: Pen, turn: F64) {
  left: Pose = (turn + 3.0).floor().to_int_clamped(1, 4)
  flower = flower_at(left).toward(flower_at(left + 1), turn + 3.0 - F64(left))
  base = chin_at(turn)
  tip = (flower - base).length() - 24.0
  placed(pen, base, angle: (flower - base).angle(), () => {
    pen.fill_style =
      linear(pen, Point { y: -12.0 }, Point { y: 12.0 }, ["#050608", "#3a3f49", "#050608"])
    pen.fill(
      Path2D("M-8 -17 C20 -8 60 -6 {tip} -2 Q{tip + 6.0} 0 {tip} 2 C60 6 20 8 -8 17 Q-26 0 -8 -17Z")
    )
    stroke_path(pen, Path2D("M6 0 H{tip - 6.0}"), "rgb(255 255 255 / 0.3)", 1.2)
  })
}
