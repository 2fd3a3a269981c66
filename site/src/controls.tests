// The tilt buttons and Notes.
import test_tabs { css }
import ./support/player { chosen_tilts, status }
import ./support/visits { open_game }

with test_tabs

test "notes don't set a feather" {
  tab = open_game()
  tab.click("Notes")
  tab.click("Tilt 2")
  tab.click("Tilt 5")
  expect chosen_tilts(tab) == ["2", "5"] and status(tab) == "0 of 7 feathers set"
  tab.click("Erase")
  expect chosen_tilts(tab) == []
}

test "the tilt buttons flash in their own pose and the ones beside it, with no wrapping round" {
  tab = open_game()
  if each(false, true) { tab.click("Notes") }
  for place, flashing in ["12", "123", "234", "345", "45"] {
    tab.click("Pose {place + 1}")
    expect tab.texts(css(".tilts .flashing")).join("") == flashing
  }
}
