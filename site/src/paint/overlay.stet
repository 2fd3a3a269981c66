// The overlay, which lies over the bird in play: counts, threads, tilts, notes and warnings.
import browser
import math { pi }
import ../rules/patch { Direction, Feather }
import ../rules/sheet { Mark }
import ../rules/tilt { Tilt }
import ../rules/tilt_set { no_tilt }
import ../scene/layout { flower_at }
import ../scene/motion { Motion }
import ../scene/plumage { Plumage, plumage_of }
import ../scene/point { Point }
import ../scene/scene { Badge, Scene }
import ./pen { Pen, cream, fill_circle, hsl, ink, placed, stroke_path, write }
import ./throat { on_feather, outline }

const alarm = "#d81e36"

// A badge is drawn with a radius of 20, and this point, which aims along its row.
const teardrop = "M30 0 L13.3 14.9 A20 20 0 1 1 13.3 -14.9Z"

pub table color_of(direction: Direction) -> Literal {
  :across  => "#ffe9a8"
  :rising  => "#aee3ff"
  :falling => "#e9cfff"
}

// These are deeper, so that the white outline and a silver feather stand apart from the loop.
pub table loop_color_of(direction: Direction) -> Literal {
  :across  => "#ffc226"
  :rising  => "#2eb0ff"
  :falling => "#c46bff"
}

pub fn draw_overlay(pen: Pen, scene: Scene, motion: Motion) {
  pen.save()
  pen.global_alpha = 1.0 - motion.show
  pen.line_cap = :round
  pen.line_join = :round
  for row in scene.overlay.traced_rows { draw_thread(pen, scene, row) }
  if scene.overlay.picked_row is some(row) { draw_loop(pen, scene, row) }
  draw_outline(pen, scene, motion, scene.overlay.selected, [])
  if scene.overlay.dashed is some(feather) {
    draw_outline(pen, scene, motion, feather, [10.0, 16.0])
  }

  for feather, mark in scene.sheet.marks {
    placed(pen, scene.layout.feathers[feather], scale: scene.layout.pitch / 100.0, () => {
      draw_mark(pen, mark, plumage_of(scene.species))
    })
  }

  for row, badge in scene.overlay.badges { draw_badge(pen, scene, row, badge) }
  for (a, b) in scene.overlay.warnings.clashes {
    draw_warning(pen, scene.layout.feathers[a].toward(scene.layout.feathers[b], 0.5))
  }

  for pose in scene.overlay.warnings.broken_poses {
    draw_warning(pen, flower_at(pose) + Point { x: 28.0, y: -24.0 })
  }

  pen.restore()
}

// A thread runs from a badge to the end of its row, with a bead on each feather.
fn draw_thread(pen: Pen, scene: Scene, row: Size) {
  (start, badge) = (scene.layout.badges[row], scene.overlay.badges[row])
  beads = badge.row.feathers.map(feather => scene.layout.feathers[feather])
  thread = Path2D("M{start.x} {start.y}")
  for bead in beads { thread.line_to(bead.x, bead.y) }
  stroke_path(pen, thread, "rgb(0 0 0 / 0.35)", 6.0)
  stroke_path(pen, thread, color_of(badge.row.direction), 2.6)
  for bead in beads { fill_circle(pen, bead, 5.0, color_of(badge.row.direction)) }
}

// A loop goes round the picked row, and not over it, so that each feather keeps its look.
fn draw_loop(pen: Pen, scene: Scene, picked_row: Size) {
  row = scene.overlay.badges[picked_row].row
  centers = row.feathers.map(feather => scene.layout.feathers[feather])
  radius = scene.layout.pitch / 2.0
  path = Path2D()

  // It runs along one side and round the end, and then does the same on the way back.
  for line in [centers, centers.reversed()] {
    last = line.size - 1
    for place, center in line {
      side = (line[min(place + 1, last)] - line[max(place - 1, 0)]).angle() - pi / 2.0
      path.arc(center.x, center.y, radius, side, if place == last { side + pi } else { side })
    }
  }

  path.close_path()
  stroke_path(pen, path, "rgb(0 0 0 / 0.7)", 11.0)
  stroke_path(pen, path, loop_color_of(row.direction), 6.0)
}

fn draw_outline(pen: Pen, scene: Scene, motion: Motion, feather: Feather, dashes: [F64]) {
  on_feather(pen, scene, motion, feather, () => {
    pen.set_line_dash(dashes)
    pen.translate(0, 3)
    pen.scale(0.9, 0.86)
    stroke_path(pen, Path2D(outline), "rgb(0 0 0 / 0.5)", 11.0)
    stroke_path(pen, Path2D(outline), "white", 5.5)
  })
}

fn draw_mark(pen: Pen, mark: Mark, plumage: Plumage) {
  if mark.tilt is some(tilt) {
    fill_circle(pen, Point {}, 20.0, "#0c0a10")
    write(pen, "{tilt}", Point {}, 29.0, "white")
  } else if mark.notes != no_tilt {
    draw_notes(pen, mark.notes.tilts(), plumage)
  }
}

// Up to three notes fit on a line, on a plate that keeps the threads from crossing them.
fn draw_notes(pen: Pen, notes: [Tilt], plumage: Plumage) {
  lines: List<[Tilt]> = if notes.size <= 3 {
    [notes]
  } else {
    [notes[..notes.size - 2], notes[notes.size - 2..]]
  }

  (width, height) = (F64(lines[0].size) * 20.0 + 12.0, F64(lines.size) * 26.0 + 6.0)
  pen.fill_style = "#2b393c"
  pen.begin_path()
  pen.round_rect(-width / 2.0, 4.0 - height / 2.0, width, height, 10)
  pen.fill()
  for number, line in lines {
    for place, tilt in line {
      x = (F64(place) - F64(line.size - 1) / 2.0) * 20.0
      y = (F64(number) - F64(lines.size - 1) / 2.0) * 26.0 + 4.0
      write(pen, "{tilt}", Point { x, y }, 26.0, hsl(plumage.hue_of(tilt), 100.0, 85.0))
    }
  }
}

fn draw_badge(pen: Pen, scene: Scene, row: Size, badge: Badge) {
  center = scene.layout.badges[row]
  aim = (scene.layout.feathers[badge.row.feathers[0]] - center).angle()
  scale = scene.layout.badge_radius() / 20.0
  (fill, edge, text) = badge_colors(badge)
  placed(
    pen,
    center,
    angle: aim,
    scale: if badge.flashing is none { scale * 0.62 } else { scale },
    () => {
      pen.fill_style = fill
      pen.fill(Path2D(teardrop))
      stroke_path(pen, Path2D(teardrop), edge, 2.2)
    },
  )

  if badge.flashing is some(flashing) { write(pen, "{flashing}", center, 25.0 * scale, text) }
}

// The colors of its inside, its edge and its number.
fn badge_colors(badge: Badge) -> (Str, Str, Str) {
  color = color_of(badge.row.direction)
  if badge.flashing is none { return ("#22343a", "#7d9194", cream) }
  match badge.standing {
    :open => (color, ink, ink)
    :met => (ink, color, color)
    :broken => (alarm, "white", "white")
  }
}

fn draw_warning(pen: Pen, center: Point) {
  fill_circle(pen, center, 14.0, "white")
  fill_circle(pen, center, 11.5, alarm)
  write(pen, "!", center, 17.0, "white")
}
