import test_tabs { css, open_tab, wait }
import ./scene/layout { flower_at }
import ./support/pixels { drawn_feathers }
import ./support/player { open_game, point_to, shows_pose, solve_first_bird, status }

with test_tabs

test "the welcome shows a finished bird, which looks about until the pointer leads it" {
  tab = open_tab("/")
  tab.set_frame_rate(4)
  wait(1500ms)
  expect shows_pose(tab, 4)
  point_to(tab, flower_at(1), retreat: 1.0)
  wait(3s)
  expect shows_pose(tab, 1) and tab.texts(css(".lineup .flashing")) == ["1", "2"]
}

test "nothing done during the welcome touches the first puzzle, and it comes only once" {
  tab = open_tab("/")
  tab.set_frame_rate(4)
  for key in ["4", "e", "e", "h"] { tab.press(key) }
  tab.click("Set your first throat")
  expect status(tab) == "0 of 7 feathers set" and shows_pose(tab, 3)
  expect tab.count(css("[aria-label='Not read yet']")) == 12
  tab.reload()
  expect not tab.is_visible("Set your first throat") and status(tab) == "0 of 7 feathers set"
}

test "a bird keeps still for someone who asks for less motion" {
  tab = open_tab("/")
  tab.set_frame_rate(4)
  tab.set_reduced_motion(true)
  wait(1500ms)
  expect shows_pose(tab, 3)
}

test "the end leads to another bird of the same species, or to a harder one" {
  (button, address) = each(
    ("Another like this one", "/?bird=bee&no=2"),
    ("Try the Ruby-throated hummingbird", "/?bird=ruby&no=1"),
  )

  tab = open_game()
  solve_first_bird(tab)
  tab.click(button)
  expect tab.address() == address and status(tab).starts_with("0 of ")
}

test "a finished bird stays finished, until it's started over" {
  tab = open_game()
  solve_first_bird(tab)
  tab.click("Copy a link to this puzzle")
  expect (tab.copied() else "").ends_with("/?bird=bee&no=1")
  tab.reload()
  expect tab.is_visible("Every feather is in its place")
  tab.click("Choose a bird")
  tab.click("Start this one over")
  tab.click("Start over")
  expect drawn_feathers(tab) == "???????"
  tab.click("Choose a bird")
  expect tab.texts(css(".choice .badge")) == ["1 finished"]
}

test "the lineup flashes by the rule in every pose, and says so to a screen reader" {
  tab = open_tab("/")
  tab.set_frame_rate(4)
  for place, flashing in ["12", "123", "234", "345", "45"] {
    point_to(tab, flower_at(place + 1), retreat: 1.0)
    expect tab.texts(css(".lineup .flashing")).join("") == flashing
    expect tab.texts(css(".lineup [aria-label$='flashes']")).join("") == flashing
  }
}
