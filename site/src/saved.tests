// Saved work: that it's kept, that an earlier version's is carried over, and what damage costs.
import test_tabs { BrowserTab, TabStorageArea, css, open_blank_tab, wait }
import ./support/pixels { drawn_feathers }
import ./support/player {
  bird_name, choose_bird, chosen_tilts, click_at, layout_of, press_all, set_count, set_feather,
  shows_pose, spoken, status, unread_counts,
}
import ./support/saves { earlier_save, store_text, visit_with }
import ./support/visits { begin, begin_if_welcomed, is_welcomed, open_game, visit }

with test_tabs

test "work is kept through a reload, and through a visit to another bird" {
  tab = open_game()
  set_feather(tab, 6, 2)
  tab.click("Pose 1")
  choose_bird(tab, "Anna’s hummingbird")
  expect status(tab) == "0 of 19 feathers set" and shows_pose(tab, 3) and tab.is_disabled("Undo")
  expect tab.address() == "/?bird=annas&no=1"

  tab.visit("/")
  expect status(tab) == "0 of 19 feathers set"
  choose_bird(tab, "Bee hummingbird")
  expect drawn_feathers(tab) == "??????*"
  expect unread_counts(tab) == 9
}

test "the game goes on if nothing can be saved" {
  tab = open_game()
  tab.set_storage_full(true)
  set_feather(tab, 0, 4)
  set_feather(tab, 1, 2)
  expect status(tab) == "2 of 7 feathers set"
}

test "a move that couldn't be saved is reported, and is saved with the next once there's room" {
  tab = open_game()
  tab.set_storage_full(true)
  tab.press("4")
  expect status(tab) == "1 of 7 feathers set"
  expect tab.is_visible("Your changes couldn't be saved on this device.")
  tab.set_storage_full(false)
  press_all(tab, "right 2")
  tab.reload()
  expect status(tab) == "2 of 7 feathers set"
}

fn erase_two_feathers(tab: BrowserTab) { press_all(tab, "backspace right backspace") }

test "all that an earlier version saved is there, before and after it's saved afresh" {
  tab = visit_with(:local, earlier_save)
  for _ in 0..2 {
    expect not is_welcomed(tab) and tab.count(css(".toast")) == 0
    expect bird_name(tab) == "Costa’s hummingbird no. 812" and set_count(tab) == "2"
    expect status(tab) == "A count in pose 3 can’t be met."
    expect chosen_tilts(tab) == ["2"] and unread_counts(tab) == 9
    click_at(tab, layout_of(:costas).feathers[2])
    expect spoken(tab) == "Line 1, feather 3: noted as 5, black"
    tab.click("Choose a bird")
    expect tab.texts(css(".choice"))[0].ends_with("no. 2 1 finished")

    tab.store(:local, "feathers", none)
    tab.visit("/")
  }
}

test "an earlier version's birds are kept if the first visit is by a link" {
  tab = visit_with(:local, earlier_save, "/?bird=costas&no=7")
  tab.click("Tilt 3")
  tab.reload()
  tab.click("Choose a bird")
  expect tab.has_text(css("dialog"), "2 of 27 feathers set · no. 812")
}

test "an earlier version's save never brings back work that has since been changed" {
  tab = visit_with(:local, earlier_save)
  erase_two_feathers(tab)
  tab.reload()
  expect set_count(tab) == "0"

  // Nor does it stand in for a newer text that can't be read.
  store_text(tab, "\{")
  tab.visit("/?bird=costas&no=812")
  begin(tab)
  expect status(tab) == "0 of 27 feathers set" and tab.stored(:local, "feathers") == earlier_save
}

test "an earlier version's work can be played on while there's no room to save it afresh" {
  tab = open_blank_tab()
  tab.store(:local, "feathers", earlier_save)
  tab.set_storage_full(true)
  visit(tab, "/")
  expect set_count(tab) == "2"
  erase_two_feathers(tab)
  expect set_count(tab) == "0"

  tab.set_storage_full(false)
  tab.click("Tilt 3")
  tab.reload()
  tab.click("Choose a bird")
  expect set_count(tab) == "1" and tab.texts(css(".badge")) == ["1 finished"]
}

test "a saved sheet of the wrong size is set aside" {
  tab = open_game()
  store_text(
    tab,
    `{"entries":[{"bird":{"species":"bee","number":1},"sheet":{"marks":[{"tilt":4}]}}]}`,
  )
  set_feather(tab, 6, 2)
  expect status(tab) == "1 of 7 feathers set"
}

const short_entry = `{"bird":{"species":"bee","number":1},"sheet":{"marks":[{"tilt":4}]}}`

const good_entry =
  `{"bird":{"species":"bee","number":2},"sheet":{"marks":[{"tilt":4},{},{},{},{},{},{}]}}`

test "a saved sheet of the wrong size doesn't cost the work on another bird" {
  opening = each("", `"last_opened":{"species":"bee","number":1},`)
  damaged = "\{{opening}\"entries\":[{short_entry},{good_entry}]}"
  tab = visit_with(:unsent, damaged)
  expect not is_welcomed(tab) and status(tab) == "0 of 7 feathers set"

  // The good entry outlasts a save, and the damaged one can still be recovered by hand.
  set_feather(tab, 6, 2)
  tab.visit("/?bird=bee&no=2")
  expect drawn_feathers(tab) == "*??????" and chosen_tilts(tab) == ["4"]
  expect tab.stored(:unsent, "feathers.replaced") == damaged
}

const loss_notice = "Some of your saved work couldn’t be read."

test "saved text that's cut short is reported, until the player has made a move" {
  tab = visit_with(:local, `{"last_opened":{"species":"fiery","number":3},"entries":[{"bird":`)
  expect tab.is_visible(loss_notice)
  begin(tab)
  set_feather(tab, 0, 4)
  tab.reload()
  expect status(tab) == "1 of 7 feathers set" and not tab.is_visible(loss_notice)
}

const whole = `{"last_opened":{"species":"bee","number":1},"entries":[`
  + `{"bird":{"species":"bee","number":2},"sheet":{"marks":[{"tilt":4},{},{},{},{},{},{}]}},`
  + `{"bird":{"species":"bee","number":3},"sheet":{"marks":[{"tilt":5},{},{},{},{},{},{}]}}]}`

// These cost all of the work, one bird's, and the last bird opened.
const damaged_texts: List<Text> = [
  "",
  whole[..whole.size - 1],
  whole.replace(`"tilt":5`, `"tilt":6`),
  whole.replace(`"number":1`, `"number":0`),
]

test "whatever is damaged, and wherever it was saved, every visit says so until a move is made" {
  set_time_limit(3m)
  tab = visit_with(each(TabStorageArea.local, TabStorageArea.unsent), each(damaged_texts))
  expect tab.is_visible(loss_notice)

  // These save, but none of them is a move.
  begin_if_welcomed(tab)
  tab.press("e")
  tab.visit("/?bird=bee&no=9")
  wait(11s)
  expect tab.is_visible(loss_notice)

  tab.press("3")
  tab.reload()
  expect not tab.is_visible(loss_notice)
}

test "nothing is said of work that can all be read" {
  set_time_limit(2m)
  tab = visit_with(each(TabStorageArea.local, TabStorageArea.unsent), each(whole, `{}`))
  expect not tab.is_visible(loss_notice)
  begin_if_welcomed(tab)
  expect not tab.is_visible(loss_notice)
}

test "damage that's found during a visit is reported, even if it's a move that finds it" {
  set_time_limit(2m)
  tab = open_game()
  is_heard = each(true, false)
  store_text(tab, each(damaged_texts[1], damaged_texts[2]), is_heard: is_heard)
  if not is_heard { tab.press("4") }
  expect tab.is_visible(loss_notice)
}

test "text that can't be read at all is still there after a save" {
  (area, key) = each((TabStorageArea.local, "feathers"), (TabStorageArea.unsent, "feathers.unread"))
  tab = visit_with(area, damaged_texts[1])
  begin(tab)
  tab.press("4")
  expect tab.stored(area, key) == damaged_texts[1]
}

test "the notice of lost work and that of a bad link are dismissed apart, and only one comes back" {
  set_time_limit(2m)
  link_notice = "That link doesn’t name a bird."
  (place, first, second) =
    each(("first", link_notice, loss_notice), ("last", loss_notice, link_notice))
  tab = visit_with(:local, damaged_texts[1], "/?bird=dodo&no=1")
  begin(tab)
  expect tab.is_visible(first) and tab.is_visible(second)
  tab.click(css(".toast:{place}-of-type button", text: "OK"))
  expect not tab.is_visible(first) and tab.is_visible(second)
  tab.click("OK")
  tab.press("e")
  expect shows_pose(tab, 4) and not tab.is_visible(first) and not tab.is_visible(second)
  tab.reload()
  expect tab.is_visible(loss_notice) and not tab.is_visible(link_notice)
}
