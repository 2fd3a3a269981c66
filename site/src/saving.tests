// What a visit begins from: an earlier version's save, or what a crash had taken.
import test_tabs { BrowserTab, css, open_blank_tab, wait }
import ./support/player {
  bird_name, chosen_tilts, click_at, layout_of, press_all, set_count, spoken, status, unread_counts,
}
import ./support/saves { earlier_save, store_text, visit_with }
import ./support/visits { begin, is_welcomed, open_game, visit }

with test_tabs

fn erase_two_feathers(tab: BrowserTab) { press_all(tab, "backspace right backspace") }

test "all that an earlier version saved is there, before and after it's saved afresh" {
  tab = visit_with(:local, earlier_save)
  for _ in 0..2 {
    expect not is_welcomed(tab) and tab.count(css(".toast")) == 0
    expect bird_name(tab) == "Costa’s hummingbird no. 812" and set_count(tab) == "2"
    expect status(tab) == "A count in pose 3 can’t be met."
    expect chosen_tilts(tab) == ["2"] and unread_counts(tab) == 9
    click_at(tab, layout_of(:costas).feathers[2])
    expect spoken(tab) == "Line 1, feather 3: noted as 5, black"
    tab.click("Choose a bird")
    expect tab.texts(css(".choice"))[0].ends_with("no. 2 1 finished")

    tab.store(:local, "feathers", none)
    tab.visit("/")
  }
}

test "an earlier version's birds are kept if the first visit is by a link" {
  tab = visit_with(:local, earlier_save, "/?bird=costas&no=7")
  tab.click("Tilt 3")
  tab.reload()
  tab.click("Choose a bird")
  expect tab.has_text(css("dialog"), "2 of 27 feathers set · no. 812")
}

test "an earlier version's save never brings back work that has since been changed" {
  tab = visit_with(:local, earlier_save)
  erase_two_feathers(tab)
  tab.reload()
  expect set_count(tab) == "0"

  // Nor does it stand in for a newer text that can't be read.
  store_text(tab, "\{")
  tab.visit("/?bird=costas&no=812")
  begin(tab)
  expect status(tab) == "0 of 27 feathers set" and tab.stored(:local, "feathers") == earlier_save
}

test "an earlier version's work can be played on while there's no room to save it afresh" {
  tab = open_blank_tab()
  tab.store(:local, "feathers", earlier_save)
  tab.set_storage_full(true)
  visit(tab, "/")
  expect set_count(tab) == "2"
  erase_two_feathers(tab)
  expect set_count(tab) == "0"

  tab.set_storage_full(false)
  tab.click("Tilt 3")
  tab.reload()
  tab.click("Choose a bird")
  expect set_count(tab) == "1" and tab.texts(css(".badge")) == ["1 finished"]
}

test "work that comes back after a crash leads to its last bird, unless a link names another" {
  (address, name) =
    each(("/", "Costa’s hummingbird no. 812"), ("/?bird=bee&no=5", "Bee hummingbird no. 5"))

  tab = visit_with(:unsent, each(`{}`, `{"last_opened":{"species":"bee","number":3}}`), address)
  store_text(tab, earlier_save)
  expect bird_name(tab) == name
  tab.visit("/")
  expect bird_name(tab) == name
}

test "a tab that has only just opened doesn't follow another to its bird" {
  tab = visit_with(:local, earlier_save)
  wait(each(0ms, 1s))
  open_game("/?bird=ruby&no=5").click("Tilt 5")
  expect bird_name(tab) == "Costa’s hummingbird no. 812"
}
