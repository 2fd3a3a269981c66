import test_tabs { BrowserTab, css, wait }
import ./player {
  chosen_tilts, click_at, click_flower, color_at, drawn_feathers, layout_of, on_canvas, open_game,
  point_to, set_feather, shows_pose, solve_first_bird, status,
}
import ./scene/layout { flower_at }

with test_tabs

test "feathers flash in their own pose and the ones beside it, with no wrapping round" {
  tab = open_game()
  for feather, tilt in [4, 2, 5, 3, 1] { set_feather(tab, feather, tilt) }
  for place, looks in [".*..*??", ".*.**??", "**.*.??", "*.**.??", "*.*..??"] {
    click_flower(tab, place + 1)
    expect shows_pose(tab, place + 1)
    expect drawn_feathers(tab) == looks
  }
}

test "in play the head follows a drag, but not a pointer that's only passing" {
  tab = open_game()
  point_to(tab, flower_at(1))
  expect shows_pose(tab, 3)

  set_feather(tab, 0, 4)
  point_to(tab, layout_of(:bee).feathers[3])
  tab.pointer_down()
  point_to(tab, Point { x: 250.0, y: 640.0 })
  expect shows_pose(tab, 5)
  point_to(tab, layout_of(:bee).feathers[2])
  tab.pointer_up()
  expect shows_pose(tab, 2) and chosen_tilts(tab) == ["4"]
}

test "a touch that's interrupted selects nothing, and the next one works" {
  tab = open_game()
  set_feather(tab, 0, 4)
  place = on_canvas(tab, layout_of(:bee).feathers[4])
  tab.finger_down(css("canvas"), place.x, place.y)
  tab.cancel_touch()
  expect chosen_tilts(tab) == ["4"]
  tab.finger_down(css("canvas"), place.x, place.y)
  tab.finger_up()
  expect chosen_tilts(tab) == [] and shows_pose(tab, 3)
}

test "clicking a count selects the first feather of its row" {
  tab = open_game()
  click_at(tab, layout_of(:bee).badges[8])
  tab.click("Tilt 2")
  expect drawn_feathers(tab) == "??????*"
}

// Which pixels down and across the middle of a badge are dark, which tells one digit from another.
fn ink_on_badge(tab: BrowserTab, row: Size) -> List<Bool> {
  center = layout_of(:bee).badges[row]
  var dark = List<Bool>()
  for step in -3..=3 {
    dark.push(color_at(tab, center + Point { y: F64(step) * 3.5 }).g < 128)
    dark.push(color_at(tab, center + Point { x: F64(step) * 3.0, y: 4.0 }).g < 128)
  }

  dark
}

test "a badge shows the count for the present pose" {
  tab = open_game()
  var inks = List<List<Bool>>()
  for pose in 1..=5 {
    click_flower(tab, pose)
    wait(1s)
    inks.push(ink_on_badge(tab, 4))
  }

  // That row's counts are 1, 2, 3, 2 and 1.
  expect inks[0] == inks[4] and inks[1] == inks[3]
  expect inks[0] != inks[1] and inks[1] != inks[2] and inks[0] != inks[2]
}

fn badge_look(tab: BrowserTab, row: Size) -> Text {
  wait(1s)
  color = color_at(tab, layout_of(:bee).badges[row] + Point { y: -20.0 })
  if color.g > 180 { "open" } else if color.r > 180 { "broken" } else { "met" }
}

test "a badge goes dark when its count is met, and red when it can't be" {
  tab = open_game()
  set_feather(tab, 0, 4)
  expect badge_look(tab, 0) == "open"
  set_feather(tab, 1, 2)
  expect badge_look(tab, 0) == "met"
  tab.click("Tilt 5")
  expect badge_look(tab, 0) == "broken"
}

test "a finished throat follows the pointer, and flashes by the same rule" {
  tab = open_game()
  solve_first_bird(tab)
  point_to(tab, flower_at(1), retreat: 1.0)
  expect drawn_feathers(tab, retreat: 1.0) == ".*..*.*"
  point_to(tab, flower_at(4), retreat: 1.0)
  expect drawn_feathers(tab, retreat: 1.0) == "*.**.*."
}
