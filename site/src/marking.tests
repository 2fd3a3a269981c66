// Flashes and Black on the outlined feather, and the warnings that notes get.
import test_tabs { BrowserTab, css }
import ./support/player { click_flower, pick, press_all, shows_pose, spoken, status }
import ./support/visits { open_game }

with test_tabs

fn are_disabled(tab: BrowserTab) -> Bool { tab.is_disabled("Flashes") and tab.is_disabled("Black") }

test "Flashes and Black narrow a feather until it's set, with Notes on or off" {
  set_time_limit(2m)
  tab = open_game()
  if each(false, true) { tab.click("Notes") }
  pick(tab, "D")
  tab.click("Flashes")
  expect spoken(tab) == "Line 2, feather 2: noted as 2, 3 or 4, flashing" and are_disabled(tab)
  click_flower(tab, 1)
  expect spoken(tab) == "Line 2, feather 2: noted as 2, 3 or 4"
  tab.click("Black")
  expect spoken(tab) == "Line 2, feather 2: noted as 3 or 4, black"
  click_flower(tab, 2)
  tab.click("Flashes")
  expect spoken(tab) == "Line 2, feather 2: tilt 3, flashing"
  expect status(tab) == "1 of 7 feathers set"
  tab.click("Undo")
  expect spoken(tab) == "Line 2, feather 2: noted as 3 or 4"

  tab.reload()
  pick(tab, "D")
  expect spoken(tab) == "Line 2, feather 2: noted as 3 or 4, flashing"
  expect status(tab) == "0 of 7 feathers set"
}

test "F and B do nothing to a feather that's flashing or black, and leave no step to undo" {
  tab = open_game()
  press_all(tab, "b f b")
  expect spoken(tab) == "Line 1, feather 1: noted as 1 or 5, black"
  press_all(tab, "4 b f")
  expect spoken(tab) == "Line 1, feather 1: tilt 4, flashing" and are_disabled(tab)
  press_all(tab, "ctrl+z ctrl+z")
  expect spoken(tab) == "Line 1, feather 1: not set" and tab.is_disabled("Undo")
}

test "the keys still work after a button has disabled itself" {
  tab = open_game()
  pick(tab, "D")
  tab.click("Flashes")
  press_all(tab, "e f")
  expect shows_pose(tab, 4) and spoken(tab) == "Line 2, feather 2: noted as 3 or 4, flashing"
}

test "notes clash with a touching feather only if all of them are too far from it" {
  tab = open_game()
  pick(tab, "C")
  tab.click("Tilt 5")
  click_flower(tab, 1)
  pick(tab, "D")
  tab.click("Flashes")
  expect spoken(tab) == "Line 2, feather 2: noted as 1 or 2, flashing"
  expect status(tab) == "Touching feathers are over two steps apart."
  tab.click("Undo")
  click_flower(tab, 2)
  tab.click("Flashes")
  expect spoken(tab) == "Line 2, feather 2: noted as 1, 2 or 3, flashing"
  expect status(tab) == "1 of 7 feathers set"
}

test "notes break no count while they're being written" {
  tab = open_game()
  tab.click("Notes")
  pick(tab, "D")
  tab.click("Tilt 1")
  expect status(tab) == "0 of 7 feathers set" and tab.count(css(".count.broken")) == 0
  pick(tab, "E")
  expect status(tab) == "A count in pose 3 can’t be met."
  pick(tab, "D")
  tab.click("Tilt 3")
  pick(tab, "E")
  expect status(tab) == "0 of 7 feathers set"
}

test "turning Notes off has the outlined feather's notes judged, in the notebook too" {
  tab = open_game()
  press_all(tab, "down n 1 n")
  expect status(tab) == "A count in pose 3 can’t be met."
  expect tab.texts(css(".count.broken")) == ["3", "3"]
}

test "the help explains marking, and lists its keys" {
  tab = open_game()
  tab.click("How to play")
  expect tab.is_visible("Mark what flashes") and tab.is_visible("A row at a time")
  tab.click("Keys")
  for label in ["Flashes", "Black", "Pick the next row", "Drop the row"] {
    expect tab.has_text(css("dialog dl"), label)
  }
}
