// The notebook, which writes down counts as the head turns to them.
import test_tabs { becomes_true, css }
import ./support/player {
  click_at, click_flower, counts, held_tilts, layout_of, set_feather, shows_pose, solve_first_bird,
  start_over, unread_counts,
}
import ./support/saves { store_text }
import ./support/visits { begin, open_game, open_page }

with test_tabs

test "counts are written down as the head turns to them" {
  tab = open_game()
  expect counts(tab) == "??2?? ??1?? ??3??"
  tab.click("Pose 4")
  expect shows_pose(tab, 4)
    and tab.is_visible("In pose 4, tilts 3, 4 and 5 flash. Turn the head to read the other poses.")
  expect counts(tab) == "??21? ??1·? ??32?"
  for pose in [5, 2, 1] { click_flower(tab, pose) }
  expect counts(tab) == "··211 001·· 12321"
  expect tab.is_visible("In pose 1, tilts 1 and 2 flash.")
}

test "the notebook follows the selected feather, and says what its rows must hold" {
  tab = open_game()
  click_at(tab, layout_of(:bee).feathers[4])
  expect tab.texts(css(".held b")) == []
  for pose in 1..=5 { tab.click("Pose {pose}") }
  expect counts(tab) == "12121 ··100 22100"
  expect [1, 2, 3].map(line => held_tilts(tab, line)) == [["1", "3", "5"], ["2"], ["1", "2"]]
}

test "a count that can't be met is marked in its own pose" {
  tab = open_game()
  for pose in 1..=5 { tab.click("Pose {pose}") }
  set_feather(tab, 2, 3)

  // Both slanting rows have no flash in pose 2, and the falling one needs two in pose 5.
  expect tab.texts(css(".count.broken")) == ["0", "0", "2"]
  tab.click("Tilt 5")
  expect tab.texts(css(".count.broken")) == []
}

test "the notebook keeps the counts that it shows when a finished bird is started over" {
  tab = open_game()
  solve_first_bird(tab)
  tab.click("Choose a bird")

  // The finished bird looks about by itself.
  expect becomes_true(10s, () => shows_pose(tab, 4))
  tab.click("Start this one over")
  tab.click("Start over")
  shown = counts(tab)
  tab.click("Pose 3")
  expect counts(tab) == shown
}

test "however a bird comes off show, the notebook shows only the pose that it has written down" {
  set_time_limit(2m)
  tab = open_page()
  way = each(0..4)
  if way > 0 {
    begin(tab)
    solve_first_bird(tab)
  }

  blank = `{"last_opened":{"species":"bee","number":1}}`
  expect becomes_true(10s, () => shows_pose(tab, 5))
  match way {
    0 => begin(tab)
    1 => tab.click("Another like this one")
    2 => store_text(tab, blank)
    else => start_over(tab)
  }

  expect unread_counts(tab) == 12
  tab.reload()
  expect unread_counts(tab) == 12
}
