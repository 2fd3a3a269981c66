// The puzzle's feathers. Each is drawn 100 units wide, with its tip downward, and then scaled.
import browser
import ../rules/patch { Feather }
import ../scene/motion { Motion, scatter }
import ../scene/plumage { plumage_of }
import ../scene/point { Point }
import ../scene/scene { Scene }
import ./pen { Pen, fill_glow, hsl, linear, placed, radial, stroke_path }

pub const outline =
  "M0 -70 C30 -68 55 -34 54 4 C53 36 24 52 0 59 C-24 52 -53 36 -54 4 C-55 -34 -30 -68 0 -70Z"

// These are the barbs of the right half, which fan out from the root.
const barbs = "M2 -52 Q40 -34 52 -4 M2 -48 Q36 -24 52 12 M2 -42 Q32 -14 47 26 M2 -34 Q27 -2 39 37"
  + " M2 -24 Q21 10 30 44 M1 -12 Q14 20 20 50 M1 2 Q7 28 10 54"

const star = "M0 -50 Q3 -3 50 0 Q3 3 0 50 Q-3 3 -50 0 Q-3 -3 0 -50Z"

const radians_per_step = 0.24

pub fn draw_throat(pen: Pen, scene: Scene, motion: Motion) {
  shape = Path2D(outline)
  texture = Path2D(barbs)
  texture.add_path(Path2D(barbs), a: -1)

  // The lowest go first, since each tier lies over the roots of the next.
  for feather, mark in reverse scene.sheet.marks {
    on_feather(pen, scene, motion, feather, () => {
      if mark.tilt is some(tilt) {
        hue = plumage_of(scene.species).hue_of(tilt)
        draw_set_vane(pen, shape, hue, motion.vanes[feather].glow)
        stroke_path(pen, texture, "rgb(0 0 0 / 0.24)", 1.8)
      } else {
        draw_unset_vane(pen, shape)
        stroke_path(pen, texture, "rgb(255 255 255 / 0.06)", 1.6)
        draw_sheen(pen, shape, texture, motion.vanes[feather].sheen)
      }
    })
  }

  draw_light(pen, scene, motion)
}

pub fn on_feather(pen: Pen, scene: Scene, motion: Motion, feather: Feather, draw: fn()) {
  angle = -motion.vanes[feather].lean * radians_per_step
  placed(pen, scene.layout.feathers[feather], draw, angle: angle, scale: scene.layout.pitch / 100.0)
}

fn draw_unset_vane(pen: Pen, shape: Path2D) {
  pen.fill_style =
    linear(pen, Point { y: -66.0 }, Point { y: 60.0 }, ["#0d1214", "#3b4b4f", "#62777a"])
  pen.fill(shape)
  stroke_path(pen, shape, "#101719", 2.5)
}

// A set feather flashes in color or is pure black, so one that's only noted has these instead.
const silver: List<Text> = ["#1c2628", "#93a7aa", "#dfeaea"]
const dusk_blue: List<Text> = ["#080b14", "#182242", "#22305a"]

fn draw_sheen(pen: Pen, shape: Path2D, texture: Path2D, sheen: F64) {
  if sheen == 0.0 { return }
  (colors, edge) = if sheen > 0.0 { (silver, "#101719") } else { (dusk_blue, "#56648c") }
  pen.global_alpha = sheen.abs()
  pen.fill_style = linear(pen, Point { y: -66.0 }, Point { y: 60.0 }, colors)
  pen.fill(shape)
  stroke_path(pen, texture, "rgb(0 0 0 / 0.12)", 1.6)
  stroke_path(pen, shape, edge, 2.5)
  pen.global_alpha = 1.0
  if sheen > 0.0 { draw_sparkle(pen, sheen) }
}

// It's below the notes, and is edged so that it shows on silver.
fn draw_sparkle(pen: Pen, size: F64) {
  placed(pen, Point { x: 0.0, y: 38.0 }, scale: size * 0.36, () => {
    stroke_path(pen, Path2D(star), "#33474b", 9.0)
    pen.fill_style = "white"
    pen.fill(Path2D(star))
  })
}

fn draw_set_vane(pen: Pen, shape: Path2D, hue: F64, glow: F64) {
  pen.fill_style =
    linear(pen, Point { y: -66.0 }, Point { y: 60.0 }, ["#030305", "#08080c", "#121118"])
  pen.fill(shape)
  stroke_path(pen, shape, hsl(hue, 30.0, 24.0), 2.0)

  pen.global_alpha = glow
  pen.fill_style = radial(pen, Point { y: -70.0 }, 132.0, flash_colors(hue))
  pen.fill(shape)
  stroke_path(pen, shape, hsl(hue - 10.0, 90.0, 12.0), 2.0)
  pen.global_alpha = 1.0
  stroke_path(pen, Path2D("M0 30 V57"), hsl(hue, 70.0, 34.0), 3.0)
}

// From the root to the tip. The hue drifts along the way, as it does on a film of oil.
fn flash_colors(hue: F64) -> List<Text> {
  // Greens look far brighter than reds and blues of the same lightness.
  dimming = max(0.0, 11.0 - (hue - 130.0).abs() / 8.0)
  stops = [
    (-20.0, 3.0), (-20.0, 8.0), (-14.0, 20.0), (-6.0, 40.0), (0.0, 55.0), (9.0, 71.0), (2.0, 46.0),
  ]
  stops.map(((drift, lightness)) => hsl(hue + drift, 96.0, lightness * (1.0 - dimming / 60.0)))
}

// Only a feather that's flashing throws any light.
fn draw_light(pen: Pen, scene: Scene, motion: Motion) {
  pen.save()
  pen.global_composite_operation = :lighter
  for feather, mark in scene.sheet.marks {
    tilt = mark.tilt else continue
    glow = motion.vanes[feather].glow
    if glow == 0.0 { continue }
    hue = plumage_of(scene.species).hue_of(tilt)
    center = scene.layout.feathers[feather]

    // On show, a wave of brightness crosses the throat, and each feather glints in its own time.
    wave = (motion.time * 2.6 - center.x / 70.0 - center.y / 110.0).sin() * motion.show
    fill_glow(
      pen,
      center,
      scene.layout.pitch * 0.95,
      hue,
      glow * (0.12 + 0.1 * motion.show + 0.2 * wave),
    )
    glint = (motion.time * 1.9 + scatter(feather) * 40.0).sin().max_ignoring_nan(0.0).powi(14)
    on_feather(pen, scene, motion, feather, () => draw_glint(pen, hue, glint * glow * motion.show))
  }

  pen.restore()
}

fn draw_glint(pen: Pen, hue: F64, size: F64) {
  if size < 0.02 { return }
  placed(pen, Point { x: 12.0, y: 26.0 }, scale: size, () => {
    pen.fill_style = radial(pen, Point {}, 50.0, ["white", hsl(hue, 100.0, 70.0, 0.3)])
    pen.fill(Path2D(star))
  })
}
