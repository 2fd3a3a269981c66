import test_tabs { css }
import ./player { open_game }

with test_tabs

test "work on a friend's bird can be found again after a look at another" {
  tab = open_game("/?bird=costas&no=812")
  tab.click("Tilt 3")
  tab.click("Choose a bird")
  tab.click("Bee hummingbird")
  tab.click("Choose a bird")
  expect tab.has_text(css("dialog"), "no. 812")
  tab.click(css("dialog button", showing: "no. 812"))
  expect tab.address() == "/?bird=costas&no=812"
    and tab.texts(css("#selection")) == ["Line 1, feather 1: tilt 3, flashing"]
}
