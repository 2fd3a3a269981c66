test "each pose lights its own tilt and the ones beside it" {
  expect tilts_flashing_in(1) == [1, 2]
  expect tilts_flashing_in(2) == [1, 2, 3]
  expect tilts_flashing_in(3) == [2, 3, 4]
  expect tilts_flashing_in(4) == [3, 4, 5]
  expect tilts_flashing_in(5) == [4, 5]
}

test "touching feathers may differ by two steps, but not by three" {
  expect may_touch(1, 3) and may_touch(5, 3) and may_touch(4, 4)
  expect not may_touch(1, 4) and not may_touch(5, 2) and not may_touch(1, 5)
}

test "the head stops at either end" {
  expect turned(3, 1) == 4 and turned(3, -1) == 2
  expect turned(5, 1) == 5 and turned(1, -1) == 1
}
