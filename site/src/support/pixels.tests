// Reads how things are drawn, by the canvas's colors.
import test_tabs { BrowserTab, TestColor, css, wait }
import ../paint/overlay { color_of }
import ../rules/patch { Feather, Patch }
import ../rules/species { Species, tiers_of }
import ../rules/tilt { Pose, all_poses }
import ../scene/layout { flower_at }
import ../scene/point { Point }
import ./player { layout_of, on_canvas }

pub fn color_at(tab: BrowserTab, point: Point, retreat: F64 = 0.0) -> TestColor {
  place = on_canvas(tab, point, retreat)
  tab.color_at(css("canvas"), place.x, place.y)
}

// How each feather is drawn, once the picture has settled. One that's set is * if it's flashing and
// . if it's black. One that isn't is + if it glints, - if it's dimmed, and otherwise ?.
pub fn drawn_feathers(tab: BrowserTab, species: Species = :bee, retreat: F64 = 0.0) -> Text {
  wait(2s)
  layout = layout_of(species)
  looks = layout.feathers.map(center => {
    drawn_look(offset => color_at(tab, center + offset * layout.pitch, retreat))
  })

  looks.join("")
}

fn drawn_look(sample: fn(Point) -> TestColor) -> Text {
  // A feather on show may shimmer white too, but it has no dark plate of notes.
  (sparkle, plate) = (sample(Point { y: 0.38 }), sample(Point { y: 0.17 }))
  if min(sparkle.r, min(sparkle.g, sparkle.b)) > 235 and plate.r < 140 { return "+" }
  below_notes = sample(Point { y: 0.25 })
  if below_notes.r < below_notes.g < below_notes.b - 25 < 70 { return "-" }

  // These spots are clear of the number, the shaft and the threads. A loop may cross one of them.
  (left, right) = (sample(Point { x: -0.26, y: 0.15 }), sample(Point { x: 0.26, y: 0.15 }))
  if is_gray(left) or is_gray(right) { "?" } else if brightness(right) > 140 { "*" } else { "." }
}

fn brightness(color: TestColor) -> Int { max(color.r, max(color.g, color.b)) }

fn is_gray(color: TestColor) -> Bool {
  45 < brightness(color) <= 140 and color.g > color.r and (color.g - color.b).abs() < 12
}

pub fn badge_look(tab: BrowserTab, row: Size) -> Text {
  wait(1s)
  color = color_at(tab, layout_of(:bee).badges[row] + Point { y: -20.0 })
  if color.g > 180 { "open" } else if color.r > 180 { "broken" } else { "met" }
}

// A warning is a red disc with a mark down its middle, so this looks just to one side.
pub fn has_warning(tab: BrowserTab, center: Point) -> Bool {
  color = color_at(tab, center + Point { x: 7.0 })
  (color.r, color.g, color.b) == (216, 30, 54)
}

pub fn warned_poses(tab: BrowserTab) -> List<Pose> {
  // The overlay takes over a second to fade in fully after the welcome.
  wait(2s)
  all_poses.filter(pose => has_warning(tab, flower_at(pose) + Point { x: 28.0, y: -24.0 }))
}

// The rows that have a line of their own color between their first two feathers.
pub fn threaded(tab: BrowserTab, species: Species) -> List<Int> {
  wait(2s)
  centers = layout_of(species).feathers
  rows = Patch(tiers_of(species)).rows
  List.filled_by(rows.size, position => position).filter(position => {
    row = rows[position]
    [0.4, 0.5, 0.6].any(part => {
      between = centers[row.feathers[0]].toward(centers[row.feathers[1]], part)
      hex_of(color_at(tab, between)) == color_of(row.direction)
    })
  })
}

// An upright feather's outline, by how much of the way round its tip is white.
pub fn outline_of(tab: BrowserTab, species: Species, feather: Feather) -> Text {
  layout = layout_of(species)
  half = [(48.0, 14.0), (44.0, 26.0), (37.0, 35.0), (28.0, 43.0), (17.0, 48.5), (6.0, 52.0)]
  white = [-1.0, 1.0].sum(side => half.count(((x, y)) => {
    color =
      color_at(tab, layout.feathers[feather] + Point { x: x * side, y } * layout.pitch / 100.0)
    min(color.r, min(color.g, color.b)) > 245
  }))

  if white == 2 * half.size { "solid" } else if white >= 3 { "dashed" } else { "none" }
}

pub fn hex_of(color: TestColor) -> Text { "#{color.r.hex(2)}{color.g.hex(2)}{color.b.hex(2)}" }
