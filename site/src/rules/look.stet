// How a feather looks in a pose, going only by the tilts that it might have.
import ./tilt { Pose, Tilt, flashes }
import ./tilt_set { TiltSet, no_tilt }

pub type Look = flashing | black | undecided

pub fn look_of(options: TiltSet, pose: Pose) -> Look {
  proved require options != no_tilt
  claim (result == :flashing) == all_flash(options, pose)
  claim (result == :black) == none_flashes(options, pose)

  if not options.any(tilt => flashes(tilt, pose)) { return :black }
  if options.any(tilt => not flashes(tilt, pose)) { :undecided } else { :flashing }
}

pub spec fn all_flash(options: TiltSet, pose: Pose) -> Bool {
  every tilt: Tilt { not options.has(tilt) or (tilt - pose).abs() <= 1 }
}

pub spec fn none_flashes(options: TiltSet, pose: Pose) -> Bool {
  every tilt: Tilt { not options.has(tilt) or (tilt - pose).abs() > 1 }
}
