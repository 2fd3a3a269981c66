import test_tabs
import ./support/player { chosen_tilts, set_feather, status }
import ./support/visits { open_game }

test "undo and redo step through tilts and notes, and select the feather that changed"
    with test_tabs {
  tab = open_game()
  tab.click("Erase")
  expect tab.is_disabled("Undo") and tab.is_disabled("Redo")
  set_feather(tab, 0, 4)
  tab.click("Tilt 3")
  set_feather(tab, 1, 2)
  tab.click("Undo")
  tab.click("Undo")
  expect chosen_tilts(tab) == ["4"] and status(tab) == "1 of 7 feathers set"
  tab.click("Redo")
  expect chosen_tilts(tab) == ["3"]
  tab.click("Tilt 4")
  expect tab.is_disabled("Redo")
}

test "a sheet that was changed elsewhere has no steps, even if it's changed back" {
  (first, second) = (Sheet.filled_with([1]), Sheet.filled_with([2]))
  (third, other) = (Sheet.filled_with([3]), Sheet.filled_with([4]))
  var history = History()
  history.record(first, second)
  history.record(second, third)
  expect history.go(:back, third) == second and history.can_go(:back) and history.can_go(:forward)

  way = each(Way.all)
  expect history.go(way, other) is none and history.go(way, second) is none
}
