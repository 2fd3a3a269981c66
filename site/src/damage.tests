// What the player is told when saved work can't be read.
import test_tabs { TabStorageArea, wait }
import ./support/player { set_feather, status }
import ./support/saves { store_text, visit_with }
import ./support/visits { begin, begin_if_welcomed, open_game }

with test_tabs

const notice = "Some of your saved work couldn’t be read."

test "saved text that's cut short is reported, until the player has made a move" {
  tab = visit_with(:local, `{"last_opened":{"species":"fiery","number":3},"entries":[{"bird":`)
  expect tab.is_visible(notice)
  begin(tab)
  set_feather(tab, 0, 4)
  tab.reload()
  expect status(tab) == "1 of 7 feathers set" and not tab.is_visible(notice)
}

const whole = `{"last_opened":{"species":"bee","number":1},"entries":[`
  + `{"bird":{"species":"bee","number":2},"sheet":{"marks":[{"tilt":4},{},{},{},{},{},{}]}},`
  + `{"bird":{"species":"bee","number":3},"sheet":{"marks":[{"tilt":5},{},{},{},{},{},{}]}}]}`

// These cost all of the work, one bird's, and the last bird opened.
const damaged_texts: List<Text> = [
  "",
  whole[..whole.size - 1],
  whole.replace(`"tilt":5`, `"tilt":6`),
  whole.replace(`"number":1`, `"number":0`),
]

test "whatever is damaged, and wherever it was saved, every visit says so until a move is made" {
  set_time_limit(3m)
  tab = visit_with(each(TabStorageArea.local, TabStorageArea.unsent), each(damaged_texts))
  expect tab.is_visible(notice)

  // These save, but none of them is a move.
  begin_if_welcomed(tab)
  tab.press("e")
  tab.visit("/?bird=bee&no=9")
  wait(11s)
  expect tab.is_visible(notice)

  tab.press("3")
  tab.reload()
  expect not tab.is_visible(notice)
}

test "nothing is said of work that can all be read" {
  set_time_limit(2m)
  tab = visit_with(each(TabStorageArea.local, TabStorageArea.unsent), each(whole, `{}`))
  expect not tab.is_visible(notice)
  begin_if_welcomed(tab)
  expect not tab.is_visible(notice)
}

test "damage that's found during a visit is reported, even if it's a move that finds it" {
  set_time_limit(2m)
  tab = open_game()
  is_heard = each(true, false)
  store_text(tab, each(damaged_texts[1], damaged_texts[2]), is_heard: is_heard)
  if not is_heard { tab.press("4") }
  expect tab.is_visible(notice)
}

test "text that can't be read at all is still there after a save" {
  (area, key) = each((TabStorageArea.local, "feathers"), (TabStorageArea.unsent, "feathers.unread"))
  tab = visit_with(area, damaged_texts[1])
  begin(tab)
  tab.press("4")
  expect tab.stored(area, key) == damaged_texts[1]
}
