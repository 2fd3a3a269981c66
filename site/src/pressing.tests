// What a press on the picture does in play: a click, a turn of the head, or nothing.
import test_tabs { BrowserTab, css, open_blank_tab }
import ./notebook { counts }
import ./player {
  click_flower, layout_of, on_canvas, open_game, press_all, saved_options, shows_pose, spoken,
  status, tally,
}
import ./scene/point { Point }

with test_tabs

fn open_bee_on_phone(size: (Int, Int)) -> BrowserTab {
  tab = open_blank_tab()
  tab.add_touch_screen()
  tab.resize(size.0, size.1)
  tab.visit("/?bird=bee&no=1")
  tab.set_frame_rate(4)
  tab.click("Set your first throat")
  tab
}

fn is_scrolled(tab: BrowserTab) -> Bool { tab.bounding_box(css("main")).y < 0.0 }

type Device = mouse | finger

// Presses at a point of the canvas, goes to each of these offsets from it, and lets go.
fn stroke(tab: BrowserTab, device: Device, start: Point, offsets: [Point]) {
  canvas = css("canvas")
  places = offsets.map(offset => start + offset)
  match device {
    :mouse => {
      tab.point_at(canvas, start.x, start.y)
      tab.pointer_down()
      for place in places { tab.point_at(canvas, place.x, place.y) }
      tab.pointer_up()
    }
    :finger => {
      tab.finger_down(canvas, start.x, start.y)
      for place in places { tab.finger_move(canvas, place.x, place.y) }
      tab.finger_up()
    }
  }
}

test "a swipe up the picture scrolls the page, and Black then marks for the same pose" {
  set_time_limit(2m)
  (width, height) = each((390, 664), (320, 568))
  tab = open_bee_on_phone((width, height))
  click_flower(tab, 2)
  press_all(tab, "r r")
  for drift in [0.0, 30.0, -30.0] {
    for part in [0.15, 0.5, 0.85] {
      start = Point { x: F64(width) * part, y: 280.0 }
      stroke(tab, :finger, start, [Point { x: drift, y: -150.0 }])
      expect is_scrolled(tab)
      stroke(tab, :finger, start, [Point { x: drift, y: 200.0 }])
      expect not is_scrolled(tab) and shows_pose(tab, 2) and counts(tab) == "?·2?? ?01?? ?23??"
      expect tally(tab) == "Count 0: 0 flashing, 2 undecided"
    }
  }

  tab.tap("Black")
  expect saved_options(tab) == "45 . 45 . . . ." and status(tab) == "0 of 7 feathers set"
}

test "two fingers that spread on the throat turn nothing, and one that's dragged sideways does" {
  set_time_limit(2m)
  tab = open_bee_on_phone((390, 664))
  tab.finger_down(css("canvas"), 120.0, 320.0)
  tab.finger_down(css("canvas"), 270.0, 320.0, finger: 2)
  tab.finger_move(css("canvas"), 340.0, 320.0, finger: 2)
  tab.finger_move(css("canvas"), 50.0, 320.0)
  for finger in [1, 2] { tab.finger_up(finger: finger) }
  expect shows_pose(tab, 3) and counts(tab) == "??2?? ??1?? ??3??"

  stroke(tab, :finger, Point { x: 60.0, y: 290.0 }, [Point { x: 280.0, y: 30.0 }])
  expect shows_pose(tab, 5) and not is_scrolled(tab)
  stroke(tab, :finger, Point { x: 340.0, y: 320.0 }, [Point { x: -280.0, y: -30.0 }])
  expect shows_pose(tab, 1) and not is_scrolled(tab)
}

test "a click that slips 9 pixels picks its feather, and a drag straight down does nothing" {
  set_time_limit(2m)
  tab = open_game("/?bird=fiery&no=7")
  tab.resize(1280, 720)
  start = on_canvas(tab, layout_of(:fiery).feathers[21])
  for slip in [Point { y: -9.0 }, Point { y: 9.0 }, Point { x: -9.0 }, Point { x: 9.0 }] {
    stroke(tab, :mouse, start, [slip])
    expect spoken(tab) == "Line 4, feather 7: not set" and shows_pose(tab, 3)
    tab.press("left")
  }

  stroke(tab, :mouse, start, [Point { y: 40.0 }])
  expect spoken(tab) == "Line 4, feather 6: not set" and shows_pose(tab, 3)
}
