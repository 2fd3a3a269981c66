// What a hint says and marks, and when it goes.
import test_tabs { css }
import ./journal { Journal }
import ./support/pixels { outline_of, threaded }
import ./support/player {
  bird_name, choose_bird, chosen_tilts, click_at, is_finished, layout_of, press_all, set_feather,
  shows_pose, spoken, status, unread_counts,
}
import ./support/saves { saved_journal, saved_options, store_journal }
import ./support/visits { open_game }

with test_tabs

test "a hint turns the head to its count, and marks nothing until it's asked to" {
  tab = open_game()
  for feather, tilt in [4, 2, 5, 3, 1, 4] { set_feather(tab, feather, tilt) }
  tab.click("Notes")
  for tilt in [1, 2] {
    click_at(tab, layout_of(:bee).feathers[6])
    tab.click("Tilt {tilt}")
  }

  tab.click("Pose 5")
  tab.click("Hint")
  expect tab.texts(css(".hint p")) == [
    "In pose 3 this row has 2 flashes, which takes every feather that can still be tilt 2, 3 or 4. So the outlined feather must be tilt 2.",
  ]

  expect shows_pose(tab, 3) and status(tab) == "6 of 7 feathers set"
  tab.click("Mark it")
  expect is_finished(tab)
}

test "a hint finds a wrong feather, which can be erased and brought back" {
  tab = open_game()
  set_feather(tab, 3, 2)
  set_feather(tab, 0, 4)
  tab.click("Hint")
  expect tab.is_visible("The outlined feather has the wrong tilt.") and chosen_tilts(tab) == ["2"]
  tab.click("Erase it")
  expect status(tab) == "1 of 7 feathers set"
  tab.click("Undo")
  expect status(tab) == "2 of 7 feathers set"
}

test "a hint finds notes that leave out the true tilt, or that leave only that" {
  tab = open_game()
  tab.click("Notes")
  tab.click("Tilt 2")
  tab.click("Hint")
  expect tab.is_visible("The outlined feather’s notes leave out its true tilt.")
  tab.click("Erase it")
  expect chosen_tilts(tab) == []

  click_at(tab, layout_of(:bee).feathers[2])
  tab.click("Tilt 5")
  click_at(tab, layout_of(:bee).feathers[6])
  tab.click("Hint")
  expect tab.is_visible("Your notes leave just one tilt. So the outlined feather must be tilt 5.")
  tab.click("Leave it to me")
  expect not tab.is_visible("Mark it") and chosen_tilts(tab) == ["5"]
  expect status(tab) == "0 of 7 feathers set"
  tab.click("Hint")
  tab.click("Mark it")
  expect status(tab) == "1 of 7 feathers set"
}

test "a hint goes as soon as it might be out of date" {
  set_time_limit(3m)
  tab = open_game()
  tab.click("Tilt 4")
  tab.click("Hint")
  tab.click("Pose 2")
  expect tab.is_visible("Mark it")
  match each(0..5) {
    0 => tab.click("Tilt 5")
    1 => tab.click("Undo")
    2 => click_at(tab, layout_of(:bee).feathers[5])
    3 => set_feather(open_game(), 6, 2)
    else => choose_bird(tab, "Anna’s hummingbird")
  }

  expect not tab.is_visible("Mark it")
}

test "a hint that has gone doesn't come back with its sheet" {
  tab = open_game()
  press_all(tab, "4 h")
  shown = saved_journal(tab)
  expect tab.is_visible("Mark it")
  store_journal(tab, Journal { ..shown, entries: [] })
  store_journal(tab, shown)
  expect status(tab) == "1 of 7 feathers set" and not tab.is_visible("Mark it")
}

test "a hint that compares two poses puts both in the notebook, and marks its whole row" {
  tab = open_game("/?bird=bee&no=9")
  tab.click("Hint")
  expect tab.texts(css(".hint p")) == [
    "From pose 1 to 2 this row goes from 0 to 2. That turn only lights tilt 3, so the row has exactly 2 of those. So the outlined feather must be tilt 3.",
  ]

  // Only poses 4 and 5 are still to be read, in each of the three rows.
  expect shows_pose(tab, 2) and unread_counts(tab) == 6
  tab.click("Mark it")
  expect chosen_tilts(tab) == ["3"] and status(tab) == "2 of 7 feathers set"
}

test "Erase brings back the notes under a tilt that a hint set, even after Redo or a reload" {
  set_time_limit(2m)
  tab = open_game()
  press_all(tab, "q r r b escape h")
  tab.click("Mark it")
  expect saved_options(tab) == "4 . 45 234 . . 234" and status(tab) == "1 of 7 feathers set"
  match each(0..3) {
    0 => {}
    1 => press_all(tab, "ctrl+z ctrl+shift+z")
    else => tab.reload()
  }

  tab.click("Erase")
  expect spoken(tab) == "Line 1, feather 1: noted as 4 or 5"
  tab.click("Erase")
  expect spoken(tab) == "Line 1, feather 1: not set"
}

test "Erase brings back a lone note that a hint turned into a tilt" {
  tab = open_game()
  press_all(tab, "n 4 n h")
  tab.click("Mark it")
  expect spoken(tab) == "Line 1, feather 1: tilt 4, flashing"
  tab.click("Erase")
  expect spoken(tab) == "Line 1, feather 1: noted as 4, flashing"
}

test "a hint from a touching feather dashes it and has no thread, and hints finish the hardest bird" {
  set_time_limit(4m)
  tab = open_game("/?bird=fiery&no=1")

  // A thread is then wide enough to fill a pixel.
  tab.resize(1280, 800, pixel_ratio: 2.0)
  for _ in 0..11 {
    tab.click("Hint")
    tab.click("Mark it")
  }

  expect threaded(tab, :fiery).size == 3 and outline_of(tab, :fiery, 5) != "dashed"
  tab.click("Hint")
  expect tab.texts(css(".hint p")) == [
    "The dashed feather is tilt 4 or 5, and those that touch it are within two steps. So the outlined feather must be tilt 2.",
  ]

  expect threaded(tab, :fiery) == []
  expect outline_of(tab, :fiery, 1) == "solid" and outline_of(tab, :fiery, 5) == "dashed"
  while not is_finished(tab) { press_all(tab, "enter h") }
  expect tab.texts(css(".finished button"))
    == ["Another like this one", "Copy a link to this puzzle"]
  tab.click("Another like this one")
  expect bird_name(tab) == "Fiery-throated hummingbird no. 2"
}
