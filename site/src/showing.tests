// A bird on show: the welcome, and the end of a puzzle.
import test_tabs { css, wait }
import ./scene/layout { flower_at }
import ./support/pixels { drawn_feathers }
import ./support/player {
  is_finished, point_to, press_all, shows_pose, solve_first_bird, start_over, status, unread_counts,
}
import ./support/visits { begin, is_welcomed, open_game, open_page }

with test_tabs

test "the welcome shows a finished bird, which looks about until the pointer leads it" {
  tab = open_page()
  wait(1500ms)
  expect shows_pose(tab, 4)
  point_to(tab, flower_at(1), retreat: 1.0)
  wait(3s)
  expect shows_pose(tab, 1) and tab.texts(css(".lineup .flashing")) == ["1", "2"]
}

test "nothing done during the welcome touches the first puzzle, and it comes only once" {
  tab = open_page()
  press_all(tab, "4 e e h")
  begin(tab)
  expect status(tab) == "0 of 7 feathers set" and shows_pose(tab, 3)
  expect unread_counts(tab) == 12
  tab.reload()
  expect not is_welcomed(tab) and status(tab) == "0 of 7 feathers set"
}

test "a bird keeps still for someone who asks for less motion" {
  tab = open_page()
  tab.set_reduced_motion(true)
  wait(1500ms)
  expect shows_pose(tab, 3)
}

test "the end leads to another bird of the same species, or to a harder one" {
  (button, address) = each(
    ("Another like this one", "/?bird=bee&no=2"),
    ("Try the Ruby-throated hummingbird", "/?bird=ruby&no=1"),
  )

  tab = open_game()
  solve_first_bird(tab)
  tab.click(button)
  expect tab.address() == address and status(tab).starts_with("0 of ")
}

test "a finished bird stays finished, until it's started over" {
  tab = open_game()
  solve_first_bird(tab)
  tab.click("Copy a link to this puzzle")
  expect (tab.copied() else "").ends_with("/?bird=bee&no=1")
  tab.reload()
  expect is_finished(tab)
  start_over(tab)
  expect drawn_feathers(tab) == "???????"
  tab.click("Choose a bird")
  expect tab.texts(css(".choice .badge")) == ["1 finished"]
}

test "the lineup flashes by the rule in every pose, and says so to a screen reader" {
  tab = open_page()
  for place, flashing in ["12", "123", "234", "345", "45"] {
    point_to(tab, flower_at(place + 1), retreat: 1.0)
    expect tab.texts(css(".lineup .flashing")).join("") == flashing
    expect tab.texts(css(".lineup [aria-label$='flashes']")).join("") == flashing
  }
}
