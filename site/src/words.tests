import ./rules/sheet { Mark }
import ./rules/tilt { Tilt, all_poses }
import ./rules/tilt_set { TiltSet }

fn explain(fact: Fact, left: [Tilt]) -> Text {
  sheet = Sheet { marks: [Mark {}, Mark { notes: TiltSet.of([1, 2]) }] }
  explanation(:step(fact, [Finding { feather: 0, left: TiltSet.of(left) }]), sheet)
}

fn count(pose: Pose, flashing: Size) -> Count { Count { row: 0, pose, flashing } }

test "a count's hint says whether the rest of its row must flash or stay dark" {
  expect explain(:count(count(1, 2)), [1, 2])
    == "In pose 1 this row has 2 flashes, which takes every feather that can still be tilt 1 or 2. So the outlined feather must be tilt 1 or 2."
  expect explain(:count(count(3, 1)), [5])
    == "In pose 3 this row has 1 flash, and that’s already accounted for, so no other feather is tilt 2, 3 or 4. So the outlined feather must be tilt 5."
  expect explain(:count(count(5, 0)), [3])
    .starts_with("In pose 5 this row has no flashes, which rules out tilt 4 or 5.")
}

test "a turn's hint says which tilts it lights and darkens" {
  expect turn_reason(count(1, 1), count(2, 3))
    == "From pose 1 to 2 this row goes from 1 to 3. That turn only lights tilt 3, so the row has exactly 2 of those."
  expect turn_reason(count(2, 3), count(3, 2))
    .ends_with("lights tilt 4 and darkens tilt 1, so the row has 1 more of tilt 1 than of tilt 4.")
  expect turn_reason(count(3, 0), count(4, 2))
    .ends_with("so the row has 2 more of tilt 5 than of tilt 2.")
  expect turn_reason(count(3, 2), count(4, 2))
    .ends_with("so the row has as many of one as of the other.")
  expect turn_reason(count(4, 2), count(5, 1))
    .ends_with("only darkens tilt 3, so the row has exactly 1 of those.")
}

test "a neighbor's hint gives its tilts" {
  expect explain(:touch(0, 1), [3, 4]).starts_with("The dashed feather is tilt 1 or 2,")
}

test "a screen reader hears that a feather flashes in its own pose and the ones beside it" {
  (tilt, poses) = each((1, "12"), (2, "123"), (3, "234"), (4, "345"), (5, "45"))
  for pose in all_poses {
    look = if poses.contains("{pose}") { "flashing" } else { "black" }
    expect description(Patch([2, 3, 2]), 4, Mark { tilt }, pose)
      == "Line 2, feather 3: tilt {tilt}, {look}"
  }
}

test "the question of starting over counts tilts, and not notes" {
  noted = Mark { notes: TiltSet.of([1, 2]) }
  expect at_stake(Sheet { marks: [noted] }).starts_with("0 feathers are set.")
  expect at_stake(Sheet { marks: [noted, Mark { tilt: 2 }] }).starts_with("1 feather is set.")
}
