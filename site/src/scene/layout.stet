// Where each thing is in the scene. Drawing and pointing both go by this, so they agree.
import ../rules/patch { Feather, Patch, Row, Spot }
import ../rules/tilt { Pose, all_poses }
import ./point { Point }

pub const throat_center = Point { y: 640.0 }
pub const flower_radius = 34.0

// The throat and the counts round it take up this much, however many feathers there are.
const throat_width = 590.0

// The rows across the throat are arcs round a point this far above its center.
const bend_radius = 520.0

pub type Target = feather(Feather) | badge(row: Size) | flower(Pose)

// A row's count is shown on a badge just before its first feather. `pitch` is the distance from one
// feather to the next.
pub data Layout { pitch: F64, feathers: List<Point>, badges: List<Point> }

type Grid { pitch: F64, middle_tier: F64 }

pub fn Layout.of(patch: Patch) -> Layout {
  widest = (patch.spots.map(spot => spot.column).max() else 0) + 1
  last_tier = patch.spots.last()?.tier else 0
  grid = Grid { pitch: throat_width / (F64(widest) + 2.1), middle_tier: F64(last_tier) / 2.0 }
  Layout {
    pitch: grid.pitch,
    feathers: patch.spots.map(spot => grid.place(spot)),
    badges: patch.rows.map(row => grid.place_before(patch.spots[row.feathers[0]], row)),
  }
}

fn Grid.place(self, spot: Spot) -> Point {
  drop = (F64(spot.tier) - @middle_tier) * @pitch * 0.82
  radius = bend_radius + drop

  // Feathers spread a little toward the breast, which curves the slanting rows too.
  angle = F64(spot.column) * @pitch / 2.0 * (1.0 + drop / 2400.0) / radius
  throat_center + Point { x: radius * angle.sin(), y: radius * angle.cos() - bend_radius }
}

fn Grid.place_before(self, first: Spot, row: Row) -> Point {
  @place(first).toward(@place(first.stepped(row.direction, -1)), 0.8 + 12.0 / @pitch)
}

pub fn Layout.badge_radius(self) -> F64 { 10.0 + @pitch * 0.14 }

// Each pose has a flower, at which the bill points.
pub table flower_at(pose: Pose) -> Point {
  1 => Point { x: -272.0, y: 172.0 }
  2 => Point { x: -158.0, y: 82.0 }
  3 => Point { x: 0.0, y: 50.0 }
  4 => Point { x: 158.0, y: 82.0 }
  5 => Point { x: 272.0, y: 172.0 }
}

// The pose that best faces something this far to the side.
pub fn pose_facing(x: F64) -> Pose {
  all_poses.min_by(pose => (F64(pose - 3) * 120.0 - x).abs()) else panic("there are five poses")
}

pub fn Layout.target_at(self, point: Point) -> Target? {
  for row, badge in @badges {
    if (badge - point).length() <= @badge_radius() * 1.2 { return :badge(row) }
  }

  for pose in all_poses {
    if (flower_at(pose) - point).length() <= flower_radius * 1.4 { return :flower(pose) }
  }

  nearest = try @feathers.min_by(center => (center - point).length())
  if (nearest - point).length() > @pitch * 0.65 { return none }
  :feather(try @feathers.find(nearest))
}

// What's at the point, or else the nearest count whose middle is within `reach` of it.
pub fn Layout.target_near(self, point: Point, reach: F64) -> Target? {
  if @target_at(point) is some(target) { return target }
  nearest = try @badges.min_by(center => (center - point).length())
  if (nearest - point).length() > reach { return none }
  :badge(try @badges.find(nearest))
}
