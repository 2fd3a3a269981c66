import ../rules/patch { Patch }
import ../rules/samples { rosette_tilts }
import ../rules/sheet { Sheet }
import ./layout { Layout }

fn rosette_in(pose: Pose) -> Scene {
  layout = Layout.of(Patch([2, 3, 2]))
  Scene { species: :bee, layout, sheet: Sheet.filled_with(rosette_tilts), pose, is_on_show: false }
}

test "after a turn, each feather comes to rest fully lit or fully dark" {
  var motion = Motion.at_rest(rosette_in(1))
  expect motion.vanes.map(vane => vane.glow) == [1.0, 0.0, 1.0, 0.0, 0.0, 0.0, 0.0]
  for _ in 0..60 { motion.advance(rosette_in(4), 1.0 / 60.0) }
  expect motion.vanes.map(vane => vane.glow) == [0.0, 1.0, 0.0, 1.0, 1.0, 1.0, 1.0]
  expect motion == Motion.at_rest(rosette_in(4))
}
