import ./tilt_set { TiltSet }

fn noted(tilts: [Tilt]) -> Mark { Mark { notes: TiltSet.of(tilts) } }

test narrowed {
  Mark {}, :flashes, 3          => noted([2, 3, 4])
  Mark {}, :black, 3            => noted([1, 5])
  Mark {}, :flashes, 1          => noted([1, 2])
  Mark {}, :black, 5            => noted([1, 2, 3])
  noted([1, 3, 5]), :flashes, 4 => noted([3, 5])
}

test "a feather with one option left is set, and erasing that brings back its notes" {
  var mark = narrowed(noted([3, 4]), :flashes, 2)
  expect mark.tilt == 3
  mark.erase()
  expect mark == noted([3, 4])
}

test "a feather that's flashing or black is left alone, whatever is said of it" {
  mark = each(noted([2, 4]), noted([1, 5]), noted([3]), Mark { tilt: 1, notes: TiltSet.of([1, 2]) })
  expect narrowed(mark, each(Verdict.all), 3) == mark
}

test "only the feathers that are named are marked" {
  var sheet = Sheet { marks: [Mark {}, Mark {}, Mark { tilt: 3 }, noted([1, 2, 5])] }
  mark_feathers(edit sheet, [3, 2, 0], :black, 3)
  expect sheet.marks == [noted([1, 5]), Mark {}, Mark { tilt: 3 }, noted([1, 5])]
}
