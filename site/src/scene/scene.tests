import ../rules/samples { rosette_clues, rosette_showing, rosette_tilts }

fn overlay_of(
  clues: Clues,
  sheet: Sheet,
  pose: Pose,
  focus: Focus = Focus { selected: 0 },
) -> Overlay {
  Overlay.of(clues, sheet, pose, focus, Warnings.of(clues, sheet, focus.noting))
}

test "the badges have the counts of the present pose, and none where they're hidden" {
  blank = Sheet.blank(7)
  expect overlay_of(rosette_clues(), blank, 4).badges.map(badge => badge.flashing)
    == [1, 2, 2, 0, 3, 2, 2, 1, 2]

  expect overlay_of(rosette_showing([(1, 4), (2, 3)]), blank, 4).badges.map(it => it.flashing)
    == [none, 2, none, none, none, none, none, none, none]
}

test "a mistake shows in the poses where it breaks a visible count" {
  var sheet = Sheet.filled_with(rosette_tilts)
  sheet.marks[3].tilt = 4
  expect overlay_of(rosette_clues(), sheet, 1).warnings.broken_poses == [2, 5]
  expect overlay_of(rosette_showing([(1, 5), (0, 2)]), sheet, 1).warnings.broken_poses == [5]
  expect overlay_of(rosette_clues(), sheet, 1).warnings.clashes == [(0, 3)]
}

test "a hint from a touching feather dashes that feather, and traces no row" {
  focus = Focus { selected: 1, hint: :step(:touch(1, 4), []) }
  overlay = overlay_of(rosette_clues(), Sheet.blank(7), 3, focus: focus)
  expect overlay.dashed == 4 and overlay.traced_rows == []
}

test "a hint's row is traced before a picked one, and that before the outlined feather's three" {
  count = Count { row: 6, pose: 3, flashing: 1 }
  cases: List<(Hint?, Size?, List<Size>)> = [
    (none, none, [0, 4, 6]),
    (:mistake(1), none, [0, 4, 6]),
    (none, 4, [4]),
    (:step(:count(count), []), 4, [6]),
    (:step(:turn(count, Count { ..count, pose: 4 }), []), none, [6]),
  ]

  for (hint, picked_row, traced) in cases {
    expect rows_traced(rosette_clues().patch, Focus { selected: 1, picked_row, hint }) == traced
  }
}
