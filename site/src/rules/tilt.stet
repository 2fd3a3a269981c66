// The two rules about single feathers: when one flashes, and which may touch.

// Both run from 1, at the far left, to 5, at the far right.
pub type Tilt = Int where 1 <= it <= 5
pub type Pose = Int where 1 <= it <= 5

pub const all_tilts: List<Tilt> = [1, 2, 3, 4, 5]
pub const all_poses: List<Pose> = [1, 2, 3, 4, 5]
pub const facing_forward: Pose = 3

pub fn flashes(tilt: Tilt, pose: Pose) -> Bool {
  claim result == (tilt == pose or tilt == pose - 1 or tilt == pose + 1)

  // Tilts never wrap around, so the two ends are as far apart as they can be.
  claim if (tilt, pose) is (1, 5) | (5, 1) { not result }

  (tilt - pose).abs() <= 1
}

pub fn may_touch(a: Tilt, b: Tilt) -> Bool {
  claim result == (a <= b + 2 and b <= a + 2)

  (a - b).abs() <= 2
}

pub fn tilts_flashing_in(pose: Pose) -> List<Tilt> {
  claim every tilt: Tilt { result.has(tilt) == (pose - 1 <= tilt <= pose + 1) }

  all_tilts.filter(tilt => flashes(tilt, pose))
}

// The head stops at either end, and doesn't wrap around.
pub fn turned(pose: Pose, steps: i8) -> Pose {
  spec wanted = pose + steps
  claim result == if wanted < 1 { 1 } else if wanted > 5 { 5 } else { wanted }

  (pose + steps).clamp(1, 5)
}
