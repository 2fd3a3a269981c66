// The parts of the picture that glide toward what the scene says, and don't jump to it. A feather's
// goal is always fully lit or fully dark, by the whole-step rule.
import ../rules/look { Look, all_flash, none_flashes }
import ../rules/sheet { Mark }
import ../rules/tilt { Pose, flashes }
import ./point { mix }
import ./scene { Scene }

// `glow` runs from 0, which is black, to 1. `lean` is in steps from upright. `sheen` is what an
// unset feather's notes say, and runs from -1, which is dimmed, to 1, which glints.
pub data Vane { glow: F64 = 0.0, lean: F64 = 0.0, sheen: F64 = 0.0 }

// `turn` is in steps from facing forward. `show` is 0 in play, and 1 for a bird that's on show.
// `time` is in seconds, and runs only while the bird is hovering.
pub data Motion { turn: F64, show: F64, vanes: List<Vane>, time: F64 = 0.0 }

pub fn Motion.at_rest(scene: Scene) -> Motion {
  // A feather comes to rest fully lit if the rule says that it flashes, and otherwise black.
  claim result.vanes.size == scene.sheet.marks.size
  claim every feather, mark in scene.sheet.marks {
    is_lit = mark.tilt is some(tilt) and scene.pose - 1 <= tilt <= scene.pose + 1
    identical(result.vanes[feather].glow, if is_lit { 1.0 } else { 0.0 })
  }

  // An unset one glints if all of its options flash, and is dimmed if none does.
  claim every feather, mark in scene.sheet.marks {
    glints = mark.tilt is none and all_flash(mark.options(), scene.pose)
    is_dimmed = mark.tilt is none and none_flashes(mark.options(), scene.pose)
    identical(
      result.vanes[feather].sheen,
      if glints { 1.0 } else if is_dimmed { -1.0 } else { 0.0 },
    )
  }

  Motion {
    turn: F64(scene.pose - 3),
    show: if scene.is_on_show { 1.0 } else { 0.0 },
    vanes: scene.sheet.marks.map(mark => vane_at_rest(mark, scene.pose)),
  }
}

fn vane_at_rest(mark: Mark, pose: Pose) -> Vane {
  tilt = mark.tilt else return Vane { sheen: sheen_of(mark.look_in(pose)) }
  Vane { glow: if flashes(tilt, pose) { 1.0 } else { 0.0 }, lean: F64(tilt - 3) }
}

table sheen_of(look: Look) -> F64 {
  :flashing  => 1.0
  :undecided => 0.0
  :black     => -1.0
}

pub fn Motion.advance(edit self, scene: Scene, seconds: F64) {
  claim @vanes.size == scene.sheet.marks.size

  goal = Motion.at_rest(scene)
  if @vanes.size != goal.vanes.size { @vanes = goal.vanes }
  @turn = approach(@turn, goal.turn, seconds * 13.0)
  @show = approach(@show, goal.show, seconds * 5.0)
  if @show > 0.0 { @time += seconds }
  for feather, rest in goal.vanes {
    edit vane = @vanes[feather]

    // Each feather has its own pace, so a turn ripples over the throat.
    pace = mix(10.0, 22.0, scatter(feather))
    vane.glow = approach(vane.glow, rest.glow, seconds * pace)
    vane.sheen = approach(vane.sheen, rest.sheen, seconds * pace)
    vane.lean = approach(vane.lean, rest.lean, seconds * 18.0)
  }
}

// The last sliver is skipped, so that the picture comes to rest and needn't be drawn again.
fn approach(value: F64, goal: F64, haste: F64) -> F64 {
  next = mix(goal, value, (-haste).exp())
  if (next - goal).abs() < 0.002 { goal } else { next }
}

// A number from 0 to 1 that looks random, but is the same in every frame.
pub fn scatter(seed: Int) -> F64 {
  ((F64(seed) * 12.9898 + 4.1).sin() * 43758.5453).floor_mod(1.0)
}
