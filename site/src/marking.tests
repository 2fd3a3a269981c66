// Flashes and Black, on the outlined feather.
import test_tabs { BrowserTab }
import ./player { click_flower, open_game, pick, press_all, shows_pose, spoken, status }

with test_tabs

fn are_disabled(tab: BrowserTab) -> Bool { tab.is_disabled("Flashes") and tab.is_disabled("Black") }

test "Flashes and Black narrow a feather until it's set, with Notes on or off" {
  set_time_limit(2m)
  tab = open_game()
  if each(false, true) { tab.click("Notes") }
  pick(tab, "D")
  tab.click("Flashes")
  expect spoken(tab) == "Line 2, feather 2: noted as 2, 3 or 4, flashing" and are_disabled(tab)
  click_flower(tab, 1)
  expect spoken(tab) == "Line 2, feather 2: noted as 2, 3 or 4"
  tab.click("Black")
  expect spoken(tab) == "Line 2, feather 2: noted as 3 or 4, black"
  click_flower(tab, 2)
  tab.click("Flashes")
  expect spoken(tab) == "Line 2, feather 2: tilt 3, flashing"
  expect status(tab) == "1 of 7 feathers set"
  tab.click("Undo")
  expect spoken(tab) == "Line 2, feather 2: noted as 3 or 4"

  tab.reload()
  pick(tab, "D")
  expect spoken(tab) == "Line 2, feather 2: noted as 3 or 4, flashing"
  expect status(tab) == "0 of 7 feathers set"
}

test "F and B do nothing to a feather that's flashing or black, and leave no step to undo" {
  tab = open_game()
  press_all(tab, "b f b")
  expect spoken(tab) == "Line 1, feather 1: noted as 1 or 5, black"
  press_all(tab, "4 b f")
  expect spoken(tab) == "Line 1, feather 1: tilt 4, flashing" and are_disabled(tab)
  press_all(tab, "ctrl+z ctrl+z")
  expect spoken(tab) == "Line 1, feather 1: not set" and tab.is_disabled("Undo")
}

test "the keys still work after a button has disabled itself" {
  tab = open_game()
  pick(tab, "D")
  tab.click("Flashes")
  press_all(tab, "e f")
  expect shows_pose(tab, 4) and spoken(tab) == "Line 2, feather 2: noted as 3 or 4, flashing"
}
