// How the switch that hides the zeros is reached, saved and shared.
import test_tabs { BrowserTab, css, open_tab, role }
import ./support/player { press_all, set_count, status, switch_zeros, tally }
import ./support/saves { earlier_save, saved_options, saved_text, store_text, visit_with }
import ./support/visits { begin, open_game }

with test_tabs

const setting = "feathers-hides-zeros"

// With A set to 3, the first bee says one of these. The count that it breaks is a zero.
const with_zeros = "A count in pose 2 can’t be met."
const without_zeros = "1 of 7 feathers set"

fn shows_on(tab: BrowserTab) -> Bool {
  tab.click("Choose a bird")
  is_checked = tab.is_checked(role(:switch, "Hide the zeros"))
  tab.click("Close")
  is_checked
}

test "work that was saved before there was a switch opens as it was, with the switch off" {
  set_time_limit(2m)
  tab = visit_with(:unsent, earlier_save)
  expect not shows_on(tab) and tab.count(css(".toast")) == 0
  expect tab.address() == "/?bird=costas&no=812" and saved_options(tab) == "4 2 5 3 1 4 2"
  expect set_count(tab) == "2"
}

test "the switch is shared between tabs and outlasts a reload, but a friend has their own" {
  set_time_limit(2m)
  (first, second) = (open_game("/?bird=bee&no=1"), open_game("/?bird=bee&no=1"))
  second.click("Tilt 3")
  expect status(second) == with_zeros
  switch_zeros(first)
  expect status(second) == without_zeros and shows_on(second)
  second.reload()
  expect status(second) == without_zeros and shows_on(second)
  expect first.address() == "/?bird=bee&no=1" and second.address() == "/?bird=bee&no=1"

  friend = open_tab(first.address(), browser: "friend")
  begin(friend)
  expect not shows_on(friend)
}

test "another tab's switch puts a hint away, and leaves the picked row, Undo and Redo" {
  set_time_limit(2m)
  (tab, other) = (open_game(), open_game())
  press_all(tab, "3 4 ctrl+z h")
  expect tab.is_visible("Erase it")
  switch_zeros(other)
  expect not tab.is_visible("Erase it")
  press_all(tab, "q r r")
  expect tally(tab) == "Count hidden: 1 flashing, 1 undecided"
  switch_zeros(other)
  expect tally(tab) == "Count 0: 1 flashing, 1 undecided"
  expect tab.is_enabled("Undo") and tab.is_enabled("Redo")
}

test "a tab that missed the switch catches up, and doesn't take a hint from before it" {
  set_time_limit(2m)
  tab = open_game()
  tab.click("Hint")
  tab.store(:unsent, setting, "true", is_heard: false)
  tab.click("Mark it")
  expect saved_options(tab) == ". . . . . . ." and not tab.is_visible("Mark it") and shows_on(tab)
}

test "switching doesn't overwrite a move that the tab has missed" {
  set_time_limit(2m)
  tab = open_game()
  store_text(tab, earlier_save, is_heard: false)
  switch_zeros(tab)
  expect saved_text(tab) == earlier_save
}

test "a setting that can't be read is off, and costs no work" {
  set_time_limit(2m)
  tab = open_game()
  tab.click("Tilt 3")
  tab.store(:unsent, setting, "tru")
  tab.reload()
  expect status(tab) == with_zeros
  switch_zeros(tab)
  expect status(tab) == without_zeros
}

test "the switch works while there's no room to save it" {
  set_time_limit(2m)
  tab = open_game()
  tab.set_storage_full(true)
  switch_zeros(tab)
  tab.click("Tilt 3")
  expect status(tab) == without_zeros and shows_on(tab)
}

test "the keyboard alone turns the switch, and keys pressed there don't reach the bird" {
  set_time_limit(2m)
  tab = open_game()
  press_all(tab, "3 r")
  (switch, row) = (role(:switch, "Hide the zeros"), tally(tab))
  for _ in 0..30 {
    if not tab.is_focused("Choose a bird") { tab.press("tab") }
  }

  tab.press("enter")
  expect tab.is_focused("Bee hummingbird")
  tab.press("shift+tab")
  for wanted in [true, false, true] {
    press_all(tab, "space 4 b backspace ctrl+z")
    expect tab.is_focused(switch) and tab.is_checked(switch) == wanted
  }

  tab.press("escape")
  expect status(tab) == without_zeros and saved_options(tab) == "3 . . . . . ."
  expect tally(tab) == row and not tab.is_visible("Close")
}
