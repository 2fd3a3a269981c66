// The list of birds.
import test_tabs { BrowserTab, css }
import ./support/pixels { drawn_feathers }
import ./support/player {
  bird_name, choose_bird, first_answer, press_all, set_feather, shows_pose, solve_first_bird,
  spoken, start_over, status, tally,
}
import ./support/visits { begin, open_game, open_page, visit }

with test_tabs

test "work on a friend's bird can be found again after a look at another" {
  tab = open_game("/?bird=costas&no=812")
  tab.click("Tilt 3")
  choose_bird(tab, "Bee hummingbird")
  tab.click("Choose a bird")
  expect tab.has_text(css("dialog"), "no. 812")
  tab.click(css("dialog button", showing: "no. 812"))
  expect tab.address() == "/?bird=costas&no=812"
    and spoken(tab) == "Line 1, feather 1: tilt 3, flashing"
}

test "leaving a large bird for a small one doesn't keep a feather that isn't there" {
  tab = open_game("/?bird=fiery&no=2")
  set_feather(tab, 36, 3, :fiery)
  choose_bird(tab, "Bee hummingbird")
  tab.click("Tilt 4")
  expect drawn_feathers(tab) == "*??????"
}

test "a finished bird is counted once, and the next of its species is offered" {
  tab = open_game()
  solve_first_bird(tab)
  tab.click("Choose a bird")
  expect tab.texts(css(".choice"))[0]
    == "Bee hummingbird First steps · 7 feathers · no. 2 1 finished"
  expect tab.count(css(".choice .badge")) == 1
  tab.click("Bee hummingbird")
  expect tab.address() == "/?bird=bee&no=2" and status(tab) == "0 of 7 feathers set"
}

// Each bird that the list leads to, as in "Bee no. 1".
fn offered(tab: BrowserTab) -> List<Text> {
  tab.click("Choose a bird")
  names = tab.texts(css(".choice .name"))
  tab.click("Close")
  names.map(name => "{name.cut(' ').0} no. {name.cut_last(' ').1 else ""}").sorted()
}

test "the list leads once to every bird that has unfinished work, and to no finished one" {
  set_time_limit(2m)
  tab = open_game()
  usual: List<Text> = [
    "Anna’s no. 1",
    "Bee no. 2",
    "Costa’s no. 1",
    "Fiery-throated no. 1",
    "Ruby-throated no. 1",
  ]
  solve_first_bird(tab)
  expect offered(tab) == usual

  // A second go at a finished bird, which is full but wrong.
  start_over(tab)
  for feather, tilt in first_answer[..6] + [3] { set_feather(tab, feather, tilt) }

  // A tilt, a note, work on a bird that's offered anyway, and just a look.
  for (bird, keys) in [
    ("bee&no=7", "3"), ("bee&no=8", "n 3"), ("bee&no=2", "3"), ("bee&no=9", "e"),
  ] {
    tab.visit("/?bird={bird}")
    press_all(tab, keys)
  }

  tab.visit("/?bird=ruby&no=1")
  expect offered(tab) == (usual + ["Bee no. 1", "Bee no. 7", "Bee no. 8"]).sorted()

  // The open bird takes its species' place, and the one that was there is still within reach.
  tab.visit("/?bird=bee&no=1")
  expect offered(tab) == (usual + ["Bee no. 1", "Bee no. 7", "Bee no. 8"]).sorted()
  set_feather(tab, 6, 2)
  expect offered(tab) == (usual + ["Bee no. 7", "Bee no. 8"]).sorted()
}

test "choosing the open bird leaves play as it was, and choosing another starts play afresh" {
  set_time_limit(2m)

  // Back leads here at the end, since no choice adds a step to it.
  tab = open_page("/?bird=annas&no=4")
  visit(tab, "/?bird=bee&no=1")
  begin(tab)
  press_all(tab, "4 right e n r")
  choose_bird(tab, "Bee hummingbird")
  expect shows_pose(tab, 4) and spoken(tab) == "Line 1, feather 2: not set"
  expect tab.attribute("Notes", "aria-pressed") == "true" and tab.is_enabled("Undo")
  expect tally(tab) == "Count 1: 1 flashing, 1 undecided"

  choose_bird(tab, "Ruby-throated hummingbird")
  choose_bird(tab, "Bee hummingbird")
  expect shows_pose(tab, 3) and spoken(tab) == "Line 1, feather 1: tilt 4, flashing"
  expect tab.attribute("Notes", "aria-pressed") == "false" and tab.is_disabled("Undo")
  expect tally(tab) == ""
  tab.back()
  expect bird_name(tab) == "Anna’s hummingbird no. 4"
}

// The numbers of the birds that are "Also under way", as the first bee's list has them.
fn also_under_way(tab: BrowserTab) -> List<Text> {
  visit(tab, "/?bird=bee&no=1")
  tab.click("Choose a bird")
  tab.texts(css("h3 + .choices small")).map(words => words.cut_last(' ').1 else "")
}

test "work that's under way is listed by its latest change, and even a note can be started over" {
  set_time_limit(2m)
  tab = open_game()
  for (bird, keys) in [("bee&no=7", "3"), ("ruby&no=5", "n 3"), ("costas&no=812", "3")] {
    visit(tab, "/?bird={bird}")
    press_all(tab, keys)
  }

  expect also_under_way(tab) == ["812", "5", "7"] and tab.is_disabled("Start this one over")
  visit(tab, "/?bird=bee&no=7")
  expect also_under_way(tab) == ["812", "5", "7"]
  visit(tab, "/?bird=bee&no=7")
  press_all(tab, "right 3")
  expect also_under_way(tab) == ["7", "812", "5"]

  tab.click("Close")
  press_all(tab, "n 3")
  tab.click("Choose a bird")
  expect tab.is_enabled("Start this one over")
}

// The hues of the swatch at this place in the list.
fn swatch_hues(tab: BrowserTab, place: Int) -> List<Int> {
  List.filled_by(5, feather => {
    style =
      tab.attribute(css(".choice:nth-child({place}) i:nth-child({feather + 1})"), "style") else ""
    style.replace("--hue:", "").replace(";", "").trim().to_int() else panic("a feather has a hue")
  })
}

test "any two swatches differ by an eighth of the color wheel in most of their feathers" {
  tab = open_game()
  tab.click("Choose a bird")
  swatches = List.filled_by(5, place => swatch_hues(tab, place + 1))
  for later, hues in swatches {
    for others in swatches[..later] {
      gaps = List.filled_by(5, feather => (hues[feather] - others[feather]).abs())
      expect gaps.count(gap => 45 <= gap <= 315) >= 3
    }
  }
}
