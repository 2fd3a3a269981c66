// Undo and Redo.
import test_tabs
import ./support/player { chosen_tilts, set_feather, status }
import ./support/visits { open_game }

with test_tabs

test "undo and redo step through tilts and notes, and select the feather that changed" {
  tab = open_game()
  tab.click("Erase")
  expect tab.is_disabled("Undo") and tab.is_disabled("Redo")
  set_feather(tab, 0, 4)
  tab.click("Tilt 3")
  set_feather(tab, 1, 2)
  tab.click("Undo")
  tab.click("Undo")
  expect chosen_tilts(tab) == ["4"] and status(tab) == "1 of 7 feathers set"
  tab.click("Redo")
  expect chosen_tilts(tab) == ["3"]
  tab.click("Tilt 4")
  expect tab.is_disabled("Redo")
}
