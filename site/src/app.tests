// Finishing a throat, the warnings on the way, and play at random.
import test_tabs
import ./support/player {
  counts, first_answer, is_finished, press_all, set_feather, shows_pose, spoken, status,
}
import ./support/visits { open_game }

with test_tabs

test "README.md's example runs as it's shown" {
  tab = open_game("/?bird=bee&no=1")
  expect shows_pose(tab, 3) and counts(tab) == "??2?? ??1?? ??3??"
  tab.press("f")
  expect spoken(tab) == "Line 1, feather 1: noted as 2, 3 or 4, flashing"
  tab.press("q")
  expect counts(tab) == "?·2?? ?01?? ?23??"
  tab.press("b")
  expect spoken(tab) == "Line 1, feather 1: tilt 4, black"
  press_all(tab, "right 2 down 1 left 3 left 5 down 4 right 2")
  expect is_finished(tab)
}

test "setting every feather rightly finishes the throat" {
  tab = open_game()
  expect status(tab) == "0 of 7 feathers set"
  for feather, tilt in first_answer[..6] { set_feather(tab, feather, tilt) }
  expect status(tab) == "6 of 7 feathers set"
  expect not is_finished(tab)
  set_feather(tab, 6, 2)
  expect is_finished(tab)
}

test "a full throat with a mistake says which poses to look at" {
  tab = open_game()
  for feather, tilt in [4, 2, 5, 3, 1, 4, 3] { set_feather(tab, feather, tilt) }
  expect status(tab) == "Counts in poses 1 and 4 can’t be met."
  tab.click("Erase")
  expect status(tab) == "6 of 7 feathers set"
}

test "touching feathers that are three steps apart are pointed out" {
  tab = open_game()
  set_feather(tab, 0, 5)
  set_feather(tab, 1, 2)
  expect status(tab) == "Touching feathers are over two steps apart."
}

test "nothing that a player does at random breaks the page" {
  set_time_limit(3m)
  tab = open_game("/?bird=ruby&no=3")
  tab.run_random_steps(60)
}
