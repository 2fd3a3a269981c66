// Playing by the keyboard.
import test_tabs { BrowserTab, css }
import ./support/player { is_finished, press_all, shows_pose, spoken, status }
import ./support/visits { open_game }

with test_tabs

// The key repeats once.
fn hold(tab: BrowserTab, key: Str) {
  tab.key_down(key)
  tab.key_repeat(key)
  tab.key_up(key)
}

test "a whole throat can be set from the keyboard, and then the keys only turn the head" {
  tab = open_game()
  press_all(tab, "4 right 2 down 1 left 3 left 5 down 4 right 2")
  expect is_finished(tab)
  press_all(tab, "3 backspace ctrl+z h left")
  expect is_finished(tab) and shows_pose(tab, 2)
}

test "the head stops at either end" {
  tab = open_game()
  press_all(tab, "e e e")
  expect shows_pose(tab, 5)
  press_all(tab, "q q q q q")
  expect shows_pose(tab, 1)
}

test "the selected feather is described as the keys change it" {
  tab = open_game()
  press_all(tab, "down n 1 3 n")
  expect spoken(tab) == "Line 2, feather 2: noted as 1 or 3"
  press_all(tab, "1")
  expect spoken(tab) == "Line 2, feather 2: tilt 1, black"
  press_all(tab, "q")
  expect spoken(tab) == "Line 2, feather 2: tilt 1, flashing"
  press_all(tab, "backspace delete")
  expect spoken(tab) == "Line 2, feather 2: not set"
  press_all(tab, "ctrl+z ctrl+z ctrl+shift+z")
  expect spoken(tab) == "Line 2, feather 2: noted as 1 or 3, flashing"
}

test "H and Enter take a hint, again and again" {
  tab = open_game()
  for _ in 0..40 {
    if is_finished(tab) { break }
    press_all(tab, "h enter")
  }

  expect is_finished(tab)
}

test "keys don't reach the bird while the help is open" {
  tab = open_game()
  tab.click("How to play")
  expect tab.texts(css(".lineup .flashing")) == ["1", "2", "3", "2", "3", "4"]
  press_all(tab, "4 escape")
  expect status(tab) == "0 of 7 feathers set"
}

test "a tilt stays on if its key is held a little too long" {
  tab = open_game()
  hold(tab, "4")
  expect status(tab) == "1 of 7 feathers set"
}

test "a key that's held acts once, unless it steps along the throat, the poses or the history" {
  set_time_limit(2m)
  tab = open_game()
  for (key, after) in [
    ("n", "Line 1, feather 1: not set"),
    ("2", "Line 1, feather 1: noted as 2, flashing"),
    ("n", "Line 1, feather 1: noted as 2, flashing"),
    ("5", "Line 1, feather 1: tilt 5, black"),
    ("backspace", "Line 1, feather 1: noted as 2, flashing"),
    ("5", "Line 1, feather 1: tilt 5, black"),
    ("delete", "Line 1, feather 1: noted as 2, flashing"),
    ("down", "Line 3, feather 1: not set"),
  ] {
    hold(tab, key)
    expect spoken(tab) == after
  }

  hold(tab, "e")
  expect shows_pose(tab, 5)
  tab.key_down("ctrl")
  hold(tab, "z")
  expect spoken(tab) == "Line 1, feather 1: noted as 2, black"
}
