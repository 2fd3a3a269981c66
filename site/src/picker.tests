// The list of birds.
import test_tabs { BrowserTab, css }
import ./support/pixels { drawn_feathers }
import ./support/player {
  choose_bird, first_answer, press_all, set_feather, solve_first_bird, spoken, start_over, status,
}
import ./support/visits { open_game }

with test_tabs

test "work on a friend's bird can be found again after a look at another" {
  tab = open_game("/?bird=costas&no=812")
  tab.click("Tilt 3")
  choose_bird(tab, "Bee hummingbird")
  tab.click("Choose a bird")
  expect tab.has_text(css("dialog"), "no. 812")
  tab.click(css("dialog button", showing: "no. 812"))
  expect tab.address() == "/?bird=costas&no=812"
    and spoken(tab) == "Line 1, feather 1: tilt 3, flashing"
}

test "leaving a large bird for a small one doesn't keep a feather that isn't there" {
  tab = open_game("/?bird=fiery&no=2")
  set_feather(tab, 36, 3, :fiery)
  choose_bird(tab, "Bee hummingbird")
  tab.click("Tilt 4")
  expect drawn_feathers(tab) == "*??????"
}

test "a finished bird is counted once, and the next of its species is offered" {
  tab = open_game()
  solve_first_bird(tab)
  tab.click("Choose a bird")
  expect tab.texts(css(".choice"))[0]
    == "Bee hummingbird First steps · 7 feathers · no. 2 1 finished"
  expect tab.count(css(".choice .badge")) == 1
  tab.click("Bee hummingbird")
  expect tab.address() == "/?bird=bee&no=2" and status(tab) == "0 of 7 feathers set"
}

// Each bird that the list leads to, as in "Bee no. 1".
fn offered(tab: BrowserTab) -> List<Text> {
  tab.click("Choose a bird")
  names = tab.texts(css(".choice .name"))
  tab.click("Close")
  names.map(name => "{name.cut(' ').0} no. {name.cut_last(' ').1 else ""}").sorted()
}

test "the list leads once to every bird that has unfinished work, and to no finished one" {
  set_time_limit(2m)
  tab = open_game()
  usual: List<Text> = [
    "Anna’s no. 1",
    "Bee no. 2",
    "Costa’s no. 1",
    "Fiery-throated no. 1",
    "Ruby-throated no. 1",
  ]
  solve_first_bird(tab)
  expect offered(tab) == usual

  // A second go at a finished bird, which is full but wrong.
  start_over(tab)
  for feather, tilt in first_answer[..6] + [3] { set_feather(tab, feather, tilt) }

  // A tilt, a note, work on a bird that's offered anyway, and just a look.
  for (bird, keys) in [
    ("bee&no=7", "3"), ("bee&no=8", "n 3"), ("bee&no=2", "3"), ("bee&no=9", "e"),
  ] {
    tab.visit("/?bird={bird}")
    press_all(tab, keys)
  }

  tab.visit("/?bird=ruby&no=1")
  expect offered(tab) == (usual + ["Bee no. 1", "Bee no. 7", "Bee no. 8"]).sorted()

  // The open bird takes its species' place, and the one that was there is still within reach.
  tab.visit("/?bird=bee&no=1")
  expect offered(tab) == (usual + ["Bee no. 1", "Bee no. 7", "Bee no. 8"]).sorted()
  set_feather(tab, 6, 2)
  expect offered(tab) == (usual + ["Bee no. 7", "Bee no. 8"]).sorted()
}

// The hues of the swatch at this place in the list.
fn swatch_hues(tab: BrowserTab, place: Int) -> List<Int> {
  List.filled_by(5, feather => {
    style =
      tab.attribute(css(".choice:nth-child({place}) i:nth-child({feather + 1})"), "style") else ""
    style.replace("--hue:", "").replace(";", "").trim().to_int() else panic("a feather has a hue")
  })
}

test "any two swatches differ by an eighth of the color wheel in most of their feathers" {
  tab = open_game()
  tab.click("Choose a bird")
  swatches = List.filled_by(5, place => swatch_hues(tab, place + 1))
  for later, hues in swatches {
    for others in swatches[..later] {
      gaps = List.filled_by(5, feather => (hues[feather] - others[feather]).abs())
      expect gaps.count(gap => 45 <= gap <= 315) >= 3
    }
  }
}
