// Which bird the address opens, and what the page says of a bad link.
import test_tabs
import ./support/player { bird_name }
import ./support/visits { begin, open_game, open_page }

with test_tabs

const notice = "That link doesn’t name a bird."

test "an address chooses the bird, unless it makes no sense" {
  tab = open_game("/?bird=costas&no=812")
  expect bird_name(tab) == "Costa’s hummingbird no. 812"
  for address in ["/?bird=dodo&no=1", "/?bird=ruby&no=0", "/?bird=ruby&no=x", "/?bird=ruby"] {
    tab.visit(address)
    expect bird_name(tab) == "Costa’s hummingbird no. 812"
  }
}

test "a link that names no bird says so, and opens the last one" {
  set_time_limit(2m)
  tab = open_game("/?bird=fiery&no=3")
  for query in [
    "bird=costas&no=12.",
    "bird=Costas&no=12",
    "bird=bee&no=0",
    "bird=fiery",
    "no=3",
    "bird",
    "bird=&no=",
    "bird=bee&no=99999999999999999999",
    "bird=%E0%A4&no=%",
  ] {
    tab.visit("/?{query}")
    expect tab.is_visible(notice) and tab.address() == "/?bird=fiery&no=3"
    expect bird_name(tab) == "Fiery-throated hummingbird no. 3"
  }
}

test "a good link says nothing, and nor does an address that isn't about a bird" {
  tab = open_game("/?bird=fiery&no=3")
  for (address, name) in [
    ("/?from=chat", "Fiery-throated hummingbird no. 3"),
    ("/?birds=1&note=2#no=3", "Fiery-throated hummingbird no. 3"),
    ("/?bird=ruby&no=5&from=chat", "Ruby-throated hummingbird no. 5"),
  ] {
    tab.visit(address)
    expect not tab.is_visible(notice) and bird_name(tab) == name
  }
}

test "a bad link says so on a first visit too, until the first move" {
  tab = open_page("/?bird=costas&no=12.")
  expect tab.is_visible(notice)
  begin(tab)
  expect tab.is_visible(notice) and tab.address() == "/?bird=bee&no=1"
  tab.click("Tilt 4")
  expect not tab.is_visible(notice)
}
