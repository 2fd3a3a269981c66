// Picking a row, and marking all of it. The bee's tiers are AB, CDE and FG.
import test_tabs { BrowserTab, css }
import ./rules/tilt { Pose }
import ./support/pixels { badge_look, color_at, drawn_feathers }
import ./support/player {
  choose_bird, click_flower, is_finished, layout_of, pick, pick_count, press_all, spoken,
  start_over, status, tally,
}
import ./support/saves { saved_options }
import ./support/visits { open_game }

with test_tabs

test "a row is marked in one move, and stays picked through a turn and Undo" {
  set_time_limit(2m)
  tab = open_game()
  if each(false, true) { tab.click("Notes") }
  pick_count(tab, "BDF")
  expect tally(tab) == "Count 3: 0 flashing, 3 undecided"
  tab.click("Flashes")
  expect saved_options(tab) == ". 234 . 234 . 234 ." and drawn_feathers(tab) == "?+?+?+?"
  expect badge_look(tab, 4) == "met" and tab.texts(css(".count.met")) == ["3"]
  expect status(tab) == "0 of 7 feathers set" and tally(tab) == "Count 3: 3 flashing, 0 undecided"
  expect tab.is_disabled("Flashes") and tab.is_disabled("Black")

  click_flower(tab, 1)
  expect drawn_feathers(tab) == "???????" and tally(tab) == "Count 1: 0 flashing, 3 undecided"
  tab.click("Undo")
  expect saved_options(tab) == ". . . . . . ." and tally(tab) == "Count 1: 0 flashing, 3 undecided"
}

test "only a row's undecided feathers are marked, even if its count is broken" {
  set_time_limit(2m)
  tab = open_game()
  pick(tab, "D")
  tab.click("Tilt 3")
  pick(tab, "B")
  tab.click("Black")
  expect saved_options(tab) == ". 15 . 3 . . ."
  expect List.filled_by(9, row => row).filter(row => badge_look(tab, row) == "broken") == [0, 4]
  expect status(tab) == "A count in pose 3 can’t be met."

  pick_count(tab, "BDF")
  expect tally(tab) == "Count 3: 1 flashing, 1 undecided"
  tab.click("Flashes")
  expect saved_options(tab) == ". 15 . 3 . 234 ."
  tab.click("Hint")
  expect spoken(tab) == "Line 1, feather 2: noted as 1 or 5, black"
  expect tab.is_visible("The outlined feather’s notes leave out its true tilt.")
}

// The color in the middle of a count, which has no number if it's hidden.
fn inside_count(tab: BrowserTab, row: Size) -> (Int, Int, Int) {
  color = color_at(tab, layout_of(:bee).badges[row])
  (color.r, color.g, color.b)
}

test "R steps through a feather's rows, and a hidden count gives nothing away" {
  set_time_limit(2m)
  tab = open_game()
  click_flower(tab, 2)
  pick(tab, "A")
  press_all(tab, "r r")
  expect tab.is_visible("The rising row is picked.")
  tab.press("b")
  expect saved_options(tab) == "45 . 45 . . . ." and drawn_feathers(tab) == "-?-????"
  click_flower(tab, 4)
  expect drawn_feathers(tab) == "+?+????" and tally(tab) == "Count hidden: 2 flashing, 0 undecided"

  // Row FG is hidden too, and nothing is marked on it.
  expect inside_count(tab, 3) == inside_count(tab, 2)
  tab.press("r")
  expect tally(tab) == "Count 2: 1 flashing, 2 undecided"
  expect tab.is_visible("The falling row is picked.")
  expect spoken(tab) == "Line 1, feather 1: noted as 4 or 5, flashing"
  tab.press("r")
  expect tally(tab) == "" and tab.is_disabled("Flashes")
}

fn mark_row(tab: BrowserTab, pose: Pose, row: Str, button: Str) {
  click_flower(tab, pose)
  pick_count(tab, row)
  tab.click(button)
}

test "rows alone finish a throat, with no warning on the way" {
  set_time_limit(2m)
  tab = open_game()
  steps: List<(Pose, Text, Text, Int)> = [
    (2, "AC", "Black", 0),
    (2, "CF", "Black", 0),
    (1, "BE", "Flashes", 0),
    (4, "EG", "Black", 0),
    (3, "BDF", "Flashes", 2),
    (3, "ADG", "Flashes", 4),
    (2, "CDE", "Flashes", 4),
    (4, "CDE", "Flashes", 5),
  ]

  for (pose, row, button, set_count) in steps {
    mark_row(tab, pose, row, button)
    expect status(tab) == "{set_count} of 7 feathers set"
  }

  mark_row(tab, 3, "CDE", "Black")
  expect is_finished(tab) and saved_options(tab) == "4 2 5 3 1 4 2"
  start_over(tab)
  expect status(tab) == "0 of 7 feathers set" and tally(tab) == ""
}

test "the tilts and Erase act on the outlined feather alone, and keep the row" {
  tab = open_game()
  press_all(tab, "down r f 3")
  expect saved_options(tab) == ". . 234 3 234 . ."
  press_all(tab, "backspace backspace")
  expect saved_options(tab) == ". . 234 . 234 . ."
  expect tally(tab) == "Count 1: 2 flashing, 1 undecided"
}

test "Undo and Redo keep the row only if the feather that they outline is on it" {
  tab = open_game()
  press_all(tab, "4 down 3 right r")
  for (key, after) in [
    ("ctrl+z", "Count 1: 0 flashing, 3 undecided"),
    ("ctrl+shift+z", "Count 1: 1 flashing, 2 undecided"),
    ("ctrl+z", "Count 1: 0 flashing, 3 undecided"),
    ("ctrl+z", ""),
    ("ctrl+shift+z", ""),
    ("ctrl+shift+z", ""),
  ] {
    tab.press(key)
    expect tally(tab) == after
  }
}

type Dropping = feather | arrow | escape | hint | other_bird

test "picking a feather, an arrow, Escape, Hint or another bird drops the row" {
  set_time_limit(2m)
  tab = open_game()
  for way in Dropping.all {
    click_flower(tab, 3)
    pick_count(tab, "AB")

    // This Escape only closes the help.
    tab.click("How to play")
    tab.press("escape")
    expect tally(tab) == "Count 2: 0 flashing, 2 undecided"

    // Neither the feather nor the arrow leaves A.
    match way {
      :feather => pick(tab, "A")
      :arrow => tab.press("left")
      :escape => tab.press("escape")
      :hint => tab.click("Hint")
      :other_bird => choose_bird(tab, "Anna’s hummingbird")
    }

    expect tally(tab) == ""
  }
}

test "leaving a large bird for a small one doesn't keep a row that isn't there" {
  tab = open_game("/?bird=fiery&no=3")
  press_all(tab, "r r r")
  choose_bird(tab, "Bee hummingbird")
  tab.click("Flashes")
  expect saved_options(tab) == "234 . . . . . ."
}

test "R puts a hint away, and acts once if it's held" {
  tab = open_game()
  tab.click("Hint")
  expect tab.is_visible("Mark it")
  tab.key_down("r")
  tab.key_repeat("r")
  expect tab.is_visible("The across row is picked.") and not tab.is_visible("Mark it")
}
