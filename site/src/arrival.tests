// Saved work that turns up just after the page opens.
import test_tabs { wait }
import ./support/player { bird_name }
import ./support/saves { earlier_save, store_text, visit_with }
import ./support/visits { open_game }

with test_tabs

test "work that comes back after a crash leads to its last bird, unless a link names another" {
  (address, name) =
    each(("/", "Costa’s hummingbird no. 812"), ("/?bird=bee&no=5", "Bee hummingbird no. 5"))

  tab = visit_with(:unsent, each(`{}`, `{"last_opened":{"species":"bee","number":3}}`), address)
  store_text(tab, earlier_save)
  expect bird_name(tab) == name
  tab.visit("/")
  expect bird_name(tab) == name
}

test "a tab that has only just opened doesn't follow another to its bird" {
  tab = visit_with(:local, earlier_save)
  wait(each(0ms, 1s))
  open_game("/?bird=ruby&no=5").click("Tilt 5")
  expect bird_name(tab) == "Costa’s hummingbird no. 812"
}
