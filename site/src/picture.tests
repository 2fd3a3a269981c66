// How the feathers, the overlay and the caption show. Digits are read in numbers.tests.
import test_tabs { BrowserTab, css, wait }
import ./paint/overlay { loop_color_of }
import ./rules/patch { Patch }
import ./rules/species { tiers_of }
import ./scene/point { Point }
import ./support/pixels { badge_look, color_at, drawn_feathers, has_warning, hex_of, warned_poses }
import ./support/player {
  click_at, click_flower, layout_of, pick_count, press_all, set_feather, shows_pose,
  solve_first_bird,
}
import ./support/visits { open_game, visit }

with test_tabs

test "feathers flash in their own pose and the ones beside it, with no wrapping round" {
  tab = open_game()
  for feather, tilt in [4, 2, 5, 3, 1] { set_feather(tab, feather, tilt) }
  for place, looks in [".*..*??", ".*.**??", "**.*.??", "*.**.??", "*.*..??"] {
    click_flower(tab, place + 1)
    expect shows_pose(tab, place + 1)
    expect drawn_feathers(tab) == looks
  }
}

test "an unset feather glints if all of its notes flash, and is dimmed if none does" {
  set_time_limit(2m)
  tab = open_game()

  // The feathers are noted as 2 to 4, noted as 1 or 5, set to 1, noted as 1, and set to 3.
  press_all(tab, "f right b down 3 left n 1 n left 1")
  for place, looks in ["??*+.??", "??*+*??", "+-.-*??", "??.-*??", "??.-.??"] {
    click_flower(tab, place + 1)
    expect drawn_feathers(tab) == looks
  }
}

test "a badge goes dark when its count is met, and red when it can't be" {
  tab = open_game()
  set_feather(tab, 0, 4)
  expect badge_look(tab, 0) == "open"
  set_feather(tab, 1, 2)
  expect badge_look(tab, 0) == "met"
  tab.click("Tilt 5")
  expect badge_look(tab, 0) == "broken"
}

test "warnings are drawn between feathers that clash, and on the flowers of broken counts" {
  tab = open_game()
  for feather, tilt in [4, 2, 5, 3, 1, 4, 3] { set_feather(tab, feather, tilt) }
  expect warned_poses(tab) == [1, 4]

  feathers = layout_of(:bee).feathers
  expect not has_warning(tab, feathers[4].toward(feathers[6], 0.5))
  tab.click("Tilt 4")
  wait(1s)
  expect has_warning(tab, feathers[4].toward(feathers[6], 0.5))
}

// The feathers that have a bead of thread on them, on a blank throat.
fn beaded(tab: BrowserTab) -> List<Int> {
  wait(1s)
  var found = List<Int>()
  for feather, center in layout_of(:bee).feathers {
    if color_at(tab, center).g > 180 { found.push(feather) }
  }

  found
}

test "threads run along the selected feather's rows, or just the row of a hint" {
  tab = open_game()
  expect beaded(tab) == [0, 1, 2, 3, 6]
  click_at(tab, layout_of(:bee).feathers[4])
  expect beaded(tab) == [1, 2, 3, 4, 6]

  // The first rising row has no flash in pose 2, which is the first count to leave only two tilts.
  tab.click("Hint")
  expect beaded(tab) == [0, 2]
}

// The rows that have a line of their own color along both sides, between their last two feathers.
fn looped(tab: BrowserTab) -> List<Int> {
  wait(1s)
  layout = layout_of(:bee)
  var found = List<Int>()
  for position, row in Patch(tiers_of(:bee)).rows {
    [end, before, ..] =
      row.feathers.reversed().map(feather => layout.feathers[feather]) else continue
    along = (end - before) / (end - before).length()

    // A count or the outline may cover part of a side.
    has_sides = [-0.5, 0.5].all(side => [0.0, 0.5, 1.0].any(part => {
      offset = Point { x: -along.y, y: along.x } * side * layout.pitch
      hex_of(color_at(tab, before.toward(end, part) + offset)) == loop_color_of(row.direction)
    }))

    if has_sides { found.push(position) }
  }

  found
}

test "a picked row has a loop round it, and the only thread" {
  set_time_limit(2m)
  tab = open_game()
  wait(2s)
  pick_count(tab, "BDF")
  expect looped(tab) == [4] and beaded(tab) == [1, 3, 5]
  tab.press("r")
  expect looped(tab) == [6] and beaded(tab) == [1, 4]
  tab.press("r")
  expect looped(tab) == [] and beaded(tab) == [0, 1, 3, 4, 5]
  tab.press("r")
  expect looped(tab) == [0] and beaded(tab) == [0, 1]
}

test "the caption asks for each bird's first turn, and says what a finished bird does" {
  set_time_limit(2m)
  tab = open_game()
  caption = css(".caption")
  expect tab.texts(caption) == ["Pick a flower to turn the head."]
  tab.press("e")
  expect tab.texts(caption) == []
  tab.press("q")
  tab.reload()
  expect tab.texts(caption) == []
  solve_first_bird(tab)
  expect tab.texts(caption) == ["The head follows your pointer."]
  visit(tab, "/?bird=bee&no=2")
  expect tab.texts(caption) == ["Pick a flower to turn the head."]
}
