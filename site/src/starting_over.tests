import json
import test_tabs { BrowserTab, css }
import ./journal { Journal }
import ./rules/sheet { Mark }
import ./rules/species { Bird }
import ./rules/tilt_set { TiltSet }
import ./support/player { ask_to_start_over, chosen_tilts, set_feather, start_over, status }
import ./support/saves { saved_text, store_text }
import ./support/visits { open_game }

with test_tabs

const question = "Start this bird over?"

fn open_with_three_set() -> BrowserTab {
  tab = open_game()
  for feather, tilt in [4, 2, 5] { set_feather(tab, feather, tilt) }
  tab
}

test "starting over can be undone" {
  tab = open_game()
  set_feather(tab, 0, 4)
  set_feather(tab, 1, 2)
  start_over(tab)
  expect status(tab) == "0 of 7 feathers set"
  tab.click("Undo")
  expect status(tab) == "2 of 7 feathers set"
}

test "starting over asks first, and is one step for Undo" {
  tab = open_with_three_set()
  ask_to_start_over(tab)
  expect tab.is_visible(question) and tab.is_focused("Keep my work")
  expect tab.is_visible("3 feathers are set. Starting over erases every tilt and note.")
  tab.press("escape")
  expect not tab.is_visible(question) and status(tab) == "3 of 7 feathers set"
  expect tab.is_focused("Choose a bird")

  ask_to_start_over(tab)
  tab.click("Start over")
  expect status(tab) == "0 of 7 feathers set"
  tab.click("Undo")
  expect status(tab) == "3 of 7 feathers set"
}

test "keeping the work changes nothing, and nor do the game's keys while the question is open" {
  set_time_limit(2m)
  tab = open_with_three_set()
  tab.click("Undo")
  tab.click("Hint")
  (screen, saved) = (tab.screen(), saved_text(tab))
  for answer in ["escape", "enter"] {
    ask_to_start_over(tab)
    for key in ["3", "backspace", "ctrl+z", answer] { tab.press(key) }
    expect tab.screen() == screen and saved_text(tab) == saved
  }

  tab.click("Redo")
  expect status(tab) == "3 of 7 feathers set"
  for _ in 0..3 { tab.click("Undo") }
  expect status(tab) == "0 of 7 feathers set" and tab.is_disabled("Undo")
}

test "the question closes if another tab sets a feather" {
  tab = open_with_three_set()
  other = open_game()
  ask_to_start_over(tab)
  set_feather(other, 3, 3)
  expect not tab.is_visible(question)
  expect status(tab) == "4 of 7 feathers set" and status(other) == "4 of 7 feathers set"
  ask_to_start_over(tab)
  expect tab.has_text(css("dialog"), "4 feathers are set.")
}

test "the question stays if another tab only turns the head, or works on another bird" {
  tab = open_with_three_set()
  tab.reload()
  ask_to_start_over(tab)
  other = open_game()
  other.press("e")
  other.visit("/?bird=bee&no=2")
  other.press("3")
  tab.click("Start over")
  expect status(tab) == "0 of 7 feathers set" and chosen_tilts(other) == ["3"]
}

test "however another tab has changed the feathers, and even if it's unheard, nothing is erased" {
  set_time_limit(3m)
  tab = open_with_three_set()
  shown = saved_text(tab)
  is_heard = each(true, false)
  for (feather, mark) in [
    (0, Mark {}),
    (0, Mark { tilt: 3 }),
    (3, Mark { tilt: 3 }),
    (3, Mark { notes: TiltSet.of([3]) }),
  ] {
    var entry = Journal {}.entry_for(Bird { species: :bee, number: 1 })
    for place, tilt in [4, 2, 5] { entry.sheet.marks[place] = Mark { tilt } }
    entry.sheet.marks[feather] = mark
    changed = json.encode(Journal { entries: [entry] })

    store_text(tab, shown)
    ask_to_start_over(tab)
    store_text(tab, changed, is_heard: is_heard)
    if not is_heard { tab.click("Start over") }
    expect not tab.is_visible(question) and saved_text(tab) == changed
  }
}
