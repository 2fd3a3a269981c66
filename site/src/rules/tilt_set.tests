test "a set holds just the tilts that it was given" (tilts: List<Tilt>, tilt: Tilt) {
  set = TiltSet.of(tilts)
  expect set.tilts() == Set.of(tilts).keys().sorted()
  expect set.any(other => other > tilt) == tilts.any(other => other > tilt)
  expect set.is_only(tilt) == (set.tilts() == [tilt])
}
