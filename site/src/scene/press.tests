fn kind_after(places: [(F64, F64)]) -> PressKind {
  var press = Press { pointer: 1, start: Point {} }
  for (x, y) in places { press.move_to(Point { x, y }) }
  press.kind
}

test "a press stops being a click at just 10 pixels, and a tie isn't sideways" {
  expect kind_after([(7.0, 7.0), (-9.99, 0.0)]) == :click
  expect kind_after([(-10.0, 0.0)]) == :drag and kind_after([(8.0, -6.0)]) == :drag
  expect kind_after([(6.0, 8.0)]) == :stray and kind_after([(20.0, -20.0)]) == :stray
}

test "a stroke that sets off downward becomes a drag once it has gone further sideways" {
  expect kind_after([(0.0, 40.0), (40.0, 40.0)]) == :stray
  expect kind_after([(0.0, 40.0), (41.0, 40.0), (0.0, 0.0)]) == :drag
}
