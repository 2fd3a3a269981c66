import test_tabs { css }
import ./support/pixels { drawn_feathers }
import ./support/player {
  bird_name, choose_bird, chosen_tilts, set_feather, shows_pose, solve_first_bird, status,
  unread_counts,
}
import ./support/saves { store_text, visit_with }
import ./support/visits { is_welcomed, open_game }

with test_tabs

test "work is kept through a reload, and through a visit to another bird" {
  tab = open_game()
  set_feather(tab, 6, 2)
  tab.click("Pose 1")
  choose_bird(tab, "Anna’s hummingbird")
  expect status(tab) == "0 of 19 feathers set" and shows_pose(tab, 3) and tab.is_disabled("Undo")
  expect tab.address() == "/?bird=annas&no=1"

  tab.visit("/")
  expect status(tab) == "0 of 19 feathers set"
  choose_bird(tab, "Bee hummingbird")
  expect drawn_feathers(tab) == "??????*"
  expect unread_counts(tab) == 9
}

test "leaving a large bird for a small one doesn't keep a feather that isn't there" {
  tab = open_game("/?bird=fiery&no=2")
  set_feather(tab, 36, 3, :fiery)
  choose_bird(tab, "Bee hummingbird")
  tab.click("Tilt 4")
  expect drawn_feathers(tab) == "*??????"
}

test "an address chooses the bird, unless it makes no sense" {
  tab = open_game("/?bird=costas&no=812")
  expect bird_name(tab) == "Costa’s hummingbird no. 812"
  for address in ["/?bird=dodo&no=1", "/?bird=ruby&no=0", "/?bird=ruby&no=x", "/?bird=ruby"] {
    tab.visit(address)
    expect bird_name(tab) == "Costa’s hummingbird no. 812"
  }
}

test "undo and redo step through tilts and notes, and select the feather that changed" {
  tab = open_game()
  tab.click("Erase")
  expect tab.is_disabled("Undo") and tab.is_disabled("Redo")
  set_feather(tab, 0, 4)
  tab.click("Tilt 3")
  set_feather(tab, 1, 2)
  tab.click("Undo")
  tab.click("Undo")
  expect chosen_tilts(tab) == ["4"] and status(tab) == "1 of 7 feathers set"
  tab.click("Redo")
  expect chosen_tilts(tab) == ["3"]
  tab.click("Tilt 4")
  expect tab.is_disabled("Redo")
}

test "starting over can be undone" {
  tab = open_game()
  set_feather(tab, 0, 4)
  set_feather(tab, 1, 2)
  player.start_over(tab)
  expect status(tab) == "0 of 7 feathers set"
  tab.click("Undo")
  expect status(tab) == "2 of 7 feathers set"
}

test "a finished bird is counted once, and the next of its species is offered" {
  tab = open_game()
  solve_first_bird(tab)
  tab.click("Choose a bird")
  expect tab.texts(css(".choice"))[0]
    == "Bee hummingbird First steps · 7 feathers · no. 2 1 finished"
  expect tab.count(css(".choice .badge")) == 1
  tab.click("Bee hummingbird")
  expect tab.address() == "/?bird=bee&no=2" and status(tab) == "0 of 7 feathers set"
}

test "two tabs share their work, and Undo in one doesn't erase the other's" {
  (first, second) = (open_game(), open_game())
  set_feather(first, 0, 4)
  set_feather(second, 1, 2)
  expect status(first) == "2 of 7 feathers set" and first.is_disabled("Undo")

  choose_bird(second, "Anna’s hummingbird")
  set_feather(first, 2, 5)
  second.click("Tilt 3")
  expect status(first) == "3 of 7 feathers set" and bird_name(second) == "Anna’s hummingbird no. 1"
}

test "a tab that slept through another's work on its bird doesn't erase it" {
  set_time_limit(2m)
  tab = open_game()
  for tilt in [4, 3] { tab.click("Tilt {tilt}") }
  tab.click("Undo")

  // This selects the second feather.
  tab.click("Hint")
  others = `{"last_opened":{"species":"bee","number":1},"entries":[{`
    + `"bird":{"species":"bee","number":1},"sheet":{"marks":[{},{},{},{},{},{},{"tilt":2}]}}]}`

  store_text(tab, others, is_heard: false)
  (button, looks) = each(
    ("Pose 5", "??????*"),
    ("Tilt 2", "?*????*"),
    ("Undo", "??????*"),
    ("Redo", "??????*"),
    ("Mark it", "??????*"),
  )

  tab.click(button)
  tab.reload()
  expect drawn_feathers(tab) == looks
}

test "the game goes on if nothing can be saved" {
  tab = open_game()
  tab.set_storage_full(true)
  set_feather(tab, 0, 4)
  set_feather(tab, 1, 2)
  expect status(tab) == "2 of 7 feathers set"
}

test "a saved sheet of the wrong size is set aside" {
  tab = open_game()
  store_text(
    tab,
    `{"entries":[{"bird":{"species":"bee","number":1},"sheet":{"marks":[{"tilt":4}]}}]}`,
  )
  set_feather(tab, 6, 2)
  expect status(tab) == "1 of 7 feathers set"
}

const short_entry = `{"bird":{"species":"bee","number":1},"sheet":{"marks":[{"tilt":4}]}}`

const good_entry =
  `{"bird":{"species":"bee","number":2},"sheet":{"marks":[{"tilt":4},{},{},{},{},{},{}]}}`

test "a saved sheet of the wrong size doesn't cost the work on another bird" {
  opening = each("", `"last_opened":{"species":"bee","number":1},`)
  damaged = "\{{opening}\"entries\":[{short_entry},{good_entry}]}"
  tab = visit_with(:unsent, damaged)
  expect not is_welcomed(tab) and status(tab) == "0 of 7 feathers set"

  // The good entry outlasts a save, and the damaged one can still be recovered by hand.
  set_feather(tab, 6, 2)
  tab.visit("/?bird=bee&no=2")
  expect drawn_feathers(tab) == "*??????" and chosen_tilts(tab) == ["4"]
  expect tab.stored(:unsent, "feathers.replaced") == damaged
}
