// What the player is told when saved work can't be read.
import test_tabs
import ./player { set_feather, status, visit_with }

with test_tabs

const notice = "Some of your saved work couldn’t be read."

test "saved text that's cut short is reported, until the player has made a move" {
  tab = visit_with(:local, `{"last_opened":{"species":"fiery","number":3},"entries":[{"bird":`)
  expect tab.is_visible(notice)
  tab.click("Set your first throat")
  set_feather(tab, 0, 4)
  tab.reload()
  expect status(tab) == "1 of 7 feathers set" and not tab.is_visible(notice)
}
