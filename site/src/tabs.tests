// What one tab's work may do to another's.
import test_tabs { css }
import ./player { open_game, set_feather, status }

with test_tabs

test "starting over can still be undone after a friend's link is opened in another tab" {
  tab = open_game()
  set_feather(tab, 0, 4)
  tab.click("Choose a bird")
  tab.click("Start this one over")
  _ = open_game("/?bird=ruby&no=5")
  expect tab.is_enabled("Undo")
  tab.click("Undo")
  expect status(tab) == "1 of 7 feathers set"
}
