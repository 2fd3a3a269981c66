// What a press on the picture does: a click, a turn of the head, or nothing.
import math { pi, tau }
import random
import test_tabs { BrowserTab, css }
import ./rules/tilt { all_poses }
import ./scene/layout { flower_at, throat_center }
import ./scene/point { Point, mix }
import ./support/pixels { drawn_feathers }
import ./support/player {
  chosen_tilts, click_at, click_flower, counts, layout_of, on_canvas, point_to, press_all,
  set_feather, shows_pose, solve_first_bird, spoken, status, tally, tap_below_seven, unread_counts,
}
import ./support/saves { saved_options }
import ./support/visits { blank_phone, open_game, open_phone, phone_sizes }

with test_tabs

fn is_scrolled(tab: BrowserTab) -> Bool { tab.bounding_box(css("main")).y < 0.0 }

type Device = mouse | finger

// Presses at a point of the canvas, goes to each of these offsets from it, and lets go.
fn stroke(tab: BrowserTab, device: Device, start: Point, offsets: [Point]) {
  canvas = css("canvas")
  places = offsets.map(offset => start + offset)
  match device {
    :mouse => {
      tab.point_at(canvas, start.x, start.y)
      tab.pointer_down()
      for place in places { tab.point_at(canvas, place.x, place.y) }
      tab.pointer_up()
    }
    :finger => {
      tab.finger_down(canvas, start.x, start.y)
      for place in places { tab.finger_move(canvas, place.x, place.y) }
      tab.finger_up()
    }
  }
}

test "clicking a count selects the first feather of its row" {
  tab = open_game()
  click_at(tab, layout_of(:bee).badges[8])
  tab.click("Tilt 2")
  expect drawn_feathers(tab) == "??????*"
}

fn is_hand_over(tab: BrowserTab, point: Point, retreat: F64 = 0.0) -> Bool {
  point_to(tab, point, retreat)
  tab.count(css("canvas.pointing")) == 1
}

test "the pointer is a hand over what can be picked, and nothing can be on a finished bird" {
  set_time_limit(2m)
  tab = open_game()
  layout = layout_of(:bee)
  sky = Point { x: -290.0, y: 330.0 }
  for target in [layout.feathers[3], layout.badges[0], flower_at(2)] {
    expect is_hand_over(tab, target) and not is_hand_over(tab, sky)
  }

  solve_first_bird(tab)
  expect not is_hand_over(tab, layout.feathers[3], retreat: 1.0)
}

test "in play the head follows a drag, but not a pointer that's only passing" {
  tab = open_game()
  point_to(tab, flower_at(1))
  expect shows_pose(tab, 3)

  set_feather(tab, 0, 4)
  point_to(tab, layout_of(:bee).feathers[3])
  tab.pointer_down()
  point_to(tab, Point { x: 250.0, y: 640.0 })
  expect shows_pose(tab, 5)
  point_to(tab, layout_of(:bee).feathers[2])
  tab.pointer_up()
  expect shows_pose(tab, 2) and chosen_tilts(tab) == ["4"]
}

// The browser's menu takes the button's release, so the page never hears of that.
test "the head holds still after a press that opens the browser's menu" {
  tab = open_game()
  point_to(tab, layout_of(:bee).feathers[3])
  tab.pointer_down()
  tab.fire_event(css("canvas"), "contextmenu")
  point_to(tab, flower_at(1))
  expect shows_pose(tab, 3)
}

type Ending = release | release_outside | menu

test "however a drag ends, the head stops following, and the next click works" {
  set_time_limit(2m)
  tab = open_game()
  for place, ending in Ending.all {
    point_to(tab, layout_of(:bee).feathers[3])
    tab.pointer_down()
    point_to(tab, Point { x: 250.0, y: 640.0 })
    match ending {
      :release => tab.pointer_up()
      :release_outside => {
        tab.point_at(css("canvas"), tab.bounding_box(css("canvas")).width + 10.0, 400.0)
        tab.pointer_up()
      }
      :menu => tab.fire_event(css("canvas"), "contextmenu")
    }

    point_to(tab, flower_at(1))
    expect shows_pose(tab, 5)
    if ending == :menu { tab.pointer_up() }
    click_flower(tab, place + 2)
    expect shows_pose(tab, place + 2)
  }
}

test "a touch that's interrupted selects nothing, and the next one works" {
  tab = open_game()
  set_feather(tab, 0, 4)
  place = on_canvas(tab, layout_of(:bee).feathers[4])
  tab.finger_down(css("canvas"), place.x, place.y)
  tab.cancel_touch()
  expect chosen_tilts(tab) == ["4"]
  tab.finger_down(css("canvas"), place.x, place.y)
  tab.finger_up()
  expect chosen_tilts(tab) == [] and shows_pose(tab, 3)
}

test "a swipe up the picture scrolls the page, and Black then marks for the same pose" {
  set_time_limit(2m)
  (width, height) = each((390, 664), (320, 568))
  tab = open_phone((width, height), "/?bird=bee&no=1", is_still: true).tab
  click_flower(tab, 2)
  press_all(tab, "r r")
  for drift in [0.0, 30.0, -30.0] {
    for part in [0.15, 0.5, 0.85] {
      start = Point { x: F64(width) * part, y: 280.0 }
      stroke(tab, :finger, start, [Point { x: drift, y: -150.0 }])
      expect is_scrolled(tab)
      stroke(tab, :finger, start, [Point { x: drift, y: 200.0 }])
      expect not is_scrolled(tab) and shows_pose(tab, 2) and counts(tab) == "?·2?? ?01?? ?23??"
      expect tally(tab) == "Count 0: 0 flashing, 2 undecided"
    }
  }

  tab.tap("Black")
  expect saved_options(tab) == "45 . 45 . . . ." and status(tab) == "0 of 7 feathers set"
}

test "two fingers that spread on the throat turn nothing, and one that's dragged sideways does" {
  set_time_limit(2m)
  tab = open_phone((390, 664), "/?bird=bee&no=1", is_still: true).tab
  tab.finger_down(css("canvas"), 120.0, 320.0)
  tab.finger_down(css("canvas"), 270.0, 320.0, finger: 2)
  tab.finger_move(css("canvas"), 340.0, 320.0, finger: 2)
  tab.finger_move(css("canvas"), 50.0, 320.0)
  for finger in [1, 2] { tab.finger_up(finger: finger) }
  expect shows_pose(tab, 3) and counts(tab) == "??2?? ??1?? ??3??"

  stroke(tab, :finger, Point { x: 60.0, y: 290.0 }, [Point { x: 280.0, y: 30.0 }])
  expect shows_pose(tab, 5) and not is_scrolled(tab)
  stroke(tab, :finger, Point { x: 340.0, y: 320.0 }, [Point { x: -280.0, y: -30.0 }])
  expect shows_pose(tab, 1) and not is_scrolled(tab)
}

test "a second finger ends a drag, whose turn stays, and the next tap works" {
  set_time_limit(2m)
  tab = open_phone((390, 664), "/?bird=bee&no=1", is_still: true).tab
  middle = on_canvas(tab, throat_center)
  tab.finger_down(css("canvas"), middle.x, middle.y)
  tab.finger_move(css("canvas"), 340.0, middle.y)
  expect shows_pose(tab, 5)
  tab.finger_down(css("canvas"), 120.0, 200.0, finger: 2)
  tab.finger_up(finger: 2)
  tab.finger_move(css("canvas"), 50.0, middle.y)
  tab.finger_up()
  expect shows_pose(tab, 5) and has_picked_nothing(tab)
  stroke(tab, :finger, on_canvas(tab, layout_of(:bee).feathers[4]), [])
  expect spoken(tab) == "Line 2, feather 3: not set"
}

test "a click that slips 9 pixels picks its feather, and a drag straight down does nothing" {
  set_time_limit(2m)
  tab = open_game("/?bird=fiery&no=7")
  tab.resize(1280, 720)
  start = on_canvas(tab, layout_of(:fiery).feathers[21])
  for slip in [Point { y: -9.0 }, Point { y: 9.0 }, Point { x: -9.0 }, Point { x: 9.0 }] {
    stroke(tab, :mouse, start, [slip])
    expect spoken(tab) == "Line 4, feather 7: not set" and shows_pose(tab, 3)
    tab.press("left")
  }

  stroke(tab, :mouse, start, [Point { y: 40.0 }])
  expect spoken(tab) == "Line 4, feather 6: not set" and shows_pose(tab, 3)
}

test "a tap that hits nothing picks a count within 22 pixels, whatever the bird's size" {
  set_time_limit(2m)
  tab = open_phone(each(phone_sizes), "/?bird=fiery&no=3").tab
  tap_below_seven(tab, 23.0)
  expect tally(tab) == ""
  tap_below_seven(tab, 21.0)
  expect tally(tab) == "Count 7: 0 flashing, 7 undecided"
}

test "a finished throat follows the pointer, and flashes by the same rule" {
  tab = open_game()
  solve_first_bird(tab)
  point_to(tab, flower_at(1), retreat: 1.0)
  expect drawn_feathers(tab, retreat: 1.0) == ".*..*.*"
  point_to(tab, flower_at(4), retreat: 1.0)
  expect drawn_feathers(tab, retreat: 1.0) == "*.**.*."
}

test "the welcome follows a finger, which can still scroll the page" {
  tab = blank_phone((390, 664), is_still: true).tab
  tab.visit("/")
  stroke(tab, :finger, Point { x: 40.0, y: 280.0 }, [])
  expect shows_pose(tab, 1)
  stroke(tab, :finger, Point { x: 350.0, y: 280.0 }, [Point { y: -150.0 }])
  expect shows_pose(tab, 5) and is_scrolled(tab)
}

// The tests below draw their gestures at random, on a throat whose feathers are close together.
const draws = 14

fn open_fiery() -> BrowserTab {
  open_phone((390, 664), "/?bird=fiery&no=7", is_still: true).tab
}

// A point near the middle of one of the fourth line's feathers, which are numbered from 1.
fn draw_start(edit rng: random.Rng, tab: BrowserTab, number: Int) -> Point {
  layout = layout_of(:fiery)
  aim = draw_step(edit rng, 0.0, layout.pitch * 0.35)
  on_canvas(tab, layout.feathers[14 + number] + aim)
}

// A step whose length is in this range, and whose angle is within `spread` of `heading`.
fn draw_step(
  edit rng: random.Rng,
  least: F64,
  most: F64,
  heading: F64 = 0.0,
  spread: F64 = pi,
) -> Point {
  angle = heading + mix(-spread, spread, rng.float())

  // Short steps are the likelier to be misjudged.
  Point { x: angle.cos(), y: angle.sin() } * mix(least, most, rng.float().powi(3))
}

const nearly_diagonal = tau / 8.0 - 0.03

fn has_never_turned(tab: BrowserTab) -> Bool { shows_pose(tab, 3) and unread_counts(tab) == 12 }

fn has_picked_nothing(tab: BrowserTab) -> Bool {
  spoken(tab) == "Line 1, feather 1: not set" and tally(tab) == ""
}

test "any press that stays within 10 pixels picks what was pressed, and turns nothing" {
  set_time_limit(2m)
  device = each(Device.all)
  tab = open_fiery()
  var rng = random.new(1)
  for draw in 0..draws {
    number = draw % 7 + 1
    start = draw_start(edit rng, tab, number)
    stroke(tab, device, start, [draw_step(edit rng, 0.0, 9.9), draw_step(edit rng, 9.0, 9.9)])
    expect spoken(tab) == "Line 4, feather {number}: not set" and has_never_turned(tab)
  }
}

test "any stroke that goes more up or down turns and picks nothing, even if it comes back" {
  set_time_limit(2m)
  device = each(Device.all)
  tab = open_fiery()
  var rng = random.new(2)
  for draw in 0..draws {
    start = draw_start(edit rng, tab, draw % 7 + 1)
    heading = if rng.below(2) == 0 { pi / 2.0 } else { -pi / 2.0 }
    away = draw_step(edit rng, 10.1, 150.0, heading: heading, spread: nearly_diagonal)
    stroke(tab, device, start, if draw % 2 == 0 { [away] } else { [away, Point {}] })
    expect has_never_turned(tab) and has_picked_nothing(tab)
    tab.scroll_by(css("aside"), 0.0, -1000.0)
  }
}

test "any drag that sets off sideways leads the head until it's let go, and never scrolls" {
  set_time_limit(2m)
  device = each(Device.all)
  tab = open_fiery()
  var rng = random.new(3)
  for draw in 0..draws {
    start = draw_start(edit rng, tab, draw % 3 + 3)
    heading = if rng.below(2) == 0 { 0.0 } else { pi }
    away = draw_step(edit rng, 10.1, 100.0, heading: heading, spread: nearly_diagonal)

    // It goes straight up from there, and ends on a flower.
    pose = all_poses[draw % 5]
    end = on_canvas(tab, flower_at(pose)) - start
    stroke(tab, device, start, [away, away + Point { y: -120.0 }, end])
    expect shows_pose(tab, pose) and has_picked_nothing(tab) and not is_scrolled(tab)
  }
}

test "any gesture of two fingers turns and picks nothing, even if one is off the picture" {
  set_time_limit(2m)
  other_target = css(each("canvas", ".progress"))
  tab = open_fiery()
  var rng = random.new(4)
  for draw in 0..draws {
    start = draw_start(edit rng, tab, draw % 7 + 1)
    other_start = Point { x: mix(60.0, 300.0, rng.float()), y: 8.0 }

    // Either finger may be the first to land, to move or to lift.
    fingers = [(css("canvas"), start), (other_target, other_start)]
    for place in draw_order(edit rng) {
      (target, at) = fingers[place]
      tab.finger_down(target, at.x, at.y, finger: place + 1)
    }

    for place in draw_order(edit rng) {
      (target, at) = fingers[place]
      to = at
        + draw_step(edit rng, 0.0, 50.0, spread: 0.5) * (if draw % 2 == 0 { 1.0 } else { -1.0 })
      tab.finger_move(target, to.x, to.y, finger: place + 1)
    }

    // The finger that's left goes on alone.
    [lifted, left] = draw_order(edit rng)
    tab.finger_up(finger: lifted + 1)
    (target, at) = fingers[left]
    if draw % 3 == 0 { tab.finger_move(target, 195.0, at.y, finger: left + 1) }
    tab.finger_up(finger: left + 1)
    expect has_never_turned(tab) and has_picked_nothing(tab)
    tab.scroll_by(css("aside"), 0.0, -1000.0)
  }
}

fn draw_order(edit rng: random.Rng) -> [Int; 2] {
  if rng.below(2) == 0 { [0, 1] } else { [1, 0] }
}
