test "choosing a tilt again takes it off" {
  var mark = Mark {}
  mark.toggle_tilt(2)
  mark.toggle_tilt(4)
  expect mark.tilt == 4
  mark.toggle_tilt(4)
  expect mark == Mark {}
}

test "notes come back when a tilt is erased, and go at the next erasing" {
  var mark = Mark {}
  for tilt in [1, 2, 5, 2] { mark.toggle_note(tilt) }
  mark.toggle_tilt(5)
  mark.erase()
  expect mark == Mark { notes: TiltSet.of([1, 5]) }
  mark.erase()
  expect mark == Mark {}
}

test "a note on a feather that's set always shows" {
  var mark = Mark { tilt: 3, notes: TiltSet.of([3, 4]) }
  mark.toggle_note(4)
  expect mark == Mark { notes: TiltSet.of([3, 4]) }
}
