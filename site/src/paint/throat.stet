// The puzzle's feathers. Each is drawn 100 units wide, with its tip downward, and then scaled.
import browser
import ../rules/patch { Feather }
import ../scene/motion { Motion, scatter }
import ../scene/plumage { plumage_of }
import ../scene/point { Point }
import ../scene/scene { Scene }
import ./pen { Pen, fill_glow, hsl, linear, placed, radial, stroke_path }

pub const outline =
  "M0 -66 C34 -64 54 -30 52 2 C50 32 26 50 0 60 C-26 50 -50 32 -52 2 C-54 -30 -34 -64 0 -66Z"

const barbs = "M0 -50 Q30 -36 48 -14 M0 -38 Q30 -22 50 2 M0 -26 Q28 -8 47 16 M0 -14 Q24 6 41 28 M0 -2 Q20 18 33 37"
  + " M0 10 Q15 28 25 44 M0 22 Q10 36 16 50"

const radians_per_step = 0.24

pub fn draw_throat(pen: Pen, scene: Scene, motion: Motion) {
  shape = Path2D(outline)
  texture = Path2D(barbs)
  texture.add_path(Path2D(barbs), a: -1)

  // The lowest go first, since each tier lies over the roots of the next.
  for feather, mark in reverse scene.sheet.marks {
    on_feather(pen, scene, motion, feather, () => {
      if mark.tilt is some(tilt) {
        hue = plumage_of(scene.species).hue_of(tilt)
        draw_set_vane(pen, shape, hue, motion.vanes[feather].glow)
        stroke_path(pen, texture, "rgb(0 0 0 / 0.16)", 1.6)
      } else {
        draw_unset_vane(pen, shape)
        stroke_path(pen, texture, "rgb(255 255 255 / 0.06)", 1.6)
      }
    })
  }

  draw_light(pen, scene, motion)
}

pub fn on_feather(pen: Pen, scene: Scene, motion: Motion, feather: Feather, draw: fn()) {
  angle = -motion.vanes[feather].lean * radians_per_step
  placed(pen, scene.layout.feathers[feather], draw, angle: angle, scale: scene.layout.pitch / 100.0)
}

fn draw_unset_vane(pen: Pen, shape: Path2D) {
  pen.fill_style =
    linear(pen, Point { y: -66.0 }, Point { y: 60.0 }, ["#1f2a2d", "#46585b", "#607476"])
  pen.fill(shape)
  stroke_path(pen, shape, "#101719", 2.5)
}

fn draw_set_vane(pen: Pen, shape: Path2D, hue: F64, glow: F64) {
  pen.fill_style =
    linear(pen, Point { y: -66.0 }, Point { y: 60.0 }, ["#030305", "#08080c", "#121118"])
  pen.fill(shape)
  stroke_path(pen, shape, hsl(hue, 30.0, 24.0), 2.0)

  pen.global_alpha = glow
  pen.fill_style = radial(pen, Point { y: 40.0 }, 108.0, [
    hsl(hue + 14.0, 100.0, 76.0),
    hsl(hue + 4.0, 100.0, 60.0),
    hsl(hue, 100.0, 48.0),
    hsl(hue - 10.0, 95.0, 27.0),
    hsl(hue - 16.0, 80.0, 8.0),
  ])
  pen.fill(shape)
  stroke_path(pen, shape, hsl(hue - 10.0, 90.0, 20.0), 2.0)
  pen.global_alpha = 1.0
  stroke_path(pen, Path2D("M0 28 V58"), hsl(hue, 70.0, 38.0), 3.0)
}

// Only a feather that's flashing throws any light.
fn draw_light(pen: Pen, scene: Scene, motion: Motion) {
  pen.save()
  pen.global_composite_operation = :lighter
  for feather, mark in scene.sheet.marks {
    tilt = mark.tilt else continue
    glow = motion.vanes[feather].glow
    if glow == 0.0 { continue }
    hue = plumage_of(scene.species).hue_of(tilt)
    center = scene.layout.feathers[feather]

    // On show, a wave of brightness crosses the throat, and each feather glints in its own time.
    wave = (motion.time * 2.6 - center.x / 70.0 - center.y / 110.0).sin() * motion.show
    fill_glow(pen, center, scene.layout.pitch * 0.95, hue, glow * (0.2 + 0.18 * wave))
    glint = (motion.time * 1.9 + scatter(feather) * 40.0).sin().max_ignoring_nan(0.0).powi(14)
    on_feather(pen, scene, motion, feather, () => draw_glint(pen, hue, glint * glow * motion.show))
  }

  pen.restore()
}

fn draw_glint(pen: Pen, hue: F64, size: F64) {
  if size < 0.02 { return }
  placed(pen, Point { x: 12.0, y: 26.0 }, scale: size, () => {
    pen.fill_style = radial(pen, Point {}, 50.0, ["white", hsl(hue, 100.0, 70.0, 0.3)])
    pen.fill(Path2D("M0 -50 Q3 -3 50 0 Q3 3 0 50 Q-3 3 -50 0 Q-3 -3 0 -50Z"))
  })
}
