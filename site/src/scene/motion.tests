import ../rules/patch { Patch }
import ../rules/samples { rosette_tilts }
import ../rules/sheet { Sheet }
import ../rules/tilt_set { any_tilt }
import ./layout { Layout }

fn rosette_in(pose: Pose) -> Scene {
  layout = Layout.of(Patch([2, 3, 2]))
  Scene { species: :bee, layout, sheet: Sheet.filled_with(rosette_tilts), pose, is_on_show: false }
}

test "after a turn, each feather comes to rest fully lit or fully dark" {
  var motion = Motion.at_rest(rosette_in(1))
  expect motion.vanes.map(vane => vane.glow) == [1.0, 0.0, 1.0, 0.0, 0.0, 0.0, 0.0]
  for _ in 0..60 { motion.advance(rosette_in(4), 1.0 / 60.0) }
  expect motion.vanes.map(vane => vane.glow) == [0.0, 1.0, 0.0, 1.0, 1.0, 1.0, 1.0]
  expect motion == Motion.at_rest(rosette_in(4))
}

test "after a turn, notes come to rest glinting, dimmed or neither" {
  var scene = rosette_in(1)
  notes: List<List<Int>> = [[1, 2], [4, 5], [2, 3], []]
  for feather, tilts in notes {
    scene.sheet.marks[feather] = Mark { notes: any_tilt.filter(tilt => tilts.has(tilt)) }
  }

  var motion = Motion.at_rest(scene)
  expect motion.vanes.map(vane => vane.sheen) == [1.0, -1.0, 0.0, 0.0, 0.0, 0.0, 0.0]
  scene.pose = 5
  for _ in 0..60 { motion.advance(scene, 1.0 / 60.0) }
  expect motion.vanes.map(vane => vane.sheen) == [-1.0, 1.0, -1.0, 0.0, 0.0, 0.0, 0.0]
}
