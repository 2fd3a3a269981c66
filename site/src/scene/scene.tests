import ../rules/samples { rosette_clues, rosette_showing, rosette_tilts }

test "the badges have the counts of the present pose, and none where they're hidden" {
  blank = Sheet.blank(7)
  expect Overlay.of(rosette_clues(), blank, none, 4, 0).badges.map(badge => badge.flashing)
    == [1, 2, 2, 0, 3, 2, 2, 1, 2]

  expect Overlay.of(rosette_showing([(1, 4), (2, 3)]), blank, none, 4, 0).badges
      .map(it => it.flashing)
    == [none, 2, none, none, none, none, none, none, none]
}

test "a mistake shows in the poses where it breaks a visible count" {
  var sheet = Sheet.filled_with(rosette_tilts)
  sheet.marks[3].tilt = 4
  expect Overlay.of(rosette_clues(), sheet, none, 1, 0).broken_poses == [2, 5]
  expect Overlay.of(rosette_showing([(1, 5), (0, 2)]), sheet, none, 1, 0).broken_poses == [5]
  expect Overlay.of(rosette_clues(), sheet, none, 1, 0).clashes == [(0, 3)]
}

test "a hint from a touching feather dashes that feather, and traces no row" {
  overlay = Overlay.of(rosette_clues(), Sheet.blank(7), none, 3, 1).citing(:step(:touch(1, 4), []))
  expect overlay.dashed == 4 and overlay.traced_rows == []
}
