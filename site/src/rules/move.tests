test "starting over erases the sheet that was agreed to, and no other" {
  (agreed, other) = (Sheet.filled_with([1, 2]), Sheet.filled_with([1, 3]))
  expect Move.start_over(agreed).made_on(agreed) == Sheet.blank(2)
  expect Move.start_over(agreed).made_on(other) == other
}
