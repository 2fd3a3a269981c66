// What one tab's work may do to another's.
import test_tabs { BrowserTab }
import ./journal { Entry, Journal }
import ./rules/sheet { Mark, Sheet }
import ./rules/species { Bird }
import ./rules/tilt_set { TiltSet }
import ./support/pixels { drawn_feathers }
import ./support/player {
  bird_name, choose_bird, chosen_tilts, click_at, first_answer, first_bird, layout_of, pick_count,
  press_all, set_feather, start_over, status, tally,
}
import ./support/saves { saved_journal, saved_options, store_journal, store_text }
import ./support/visits { open_game }

with test_tabs

test "two tabs share their work, and Undo in one doesn't erase the other's" {
  (first, second) = (open_game(), open_game())
  set_feather(first, 0, 4)
  set_feather(second, 1, 2)
  expect status(first) == "2 of 7 feathers set" and first.is_disabled("Undo")

  choose_bird(second, "Anna’s hummingbird")
  set_feather(first, 2, 5)
  second.click("Tilt 3")
  expect status(first) == "3 of 7 feathers set" and bird_name(second) == "Anna’s hummingbird no. 1"
}

test "a tab that slept through another's work on its bird doesn't erase it" {
  set_time_limit(2m)
  tab = open_game()
  for tilt in [4, 3] { tab.click("Tilt {tilt}") }
  tab.click("Undo")

  // This selects the second feather.
  tab.click("Hint")
  others = `{"last_opened":{"species":"bee","number":1},"entries":[{`
    + `"bird":{"species":"bee","number":1},"sheet":{"marks":[{},{},{},{},{},{},{"tilt":2}]}}]}`

  store_text(tab, others, is_heard: false)
  (button, looks) = each(
    ("Pose 5", "??????*"),
    ("Tilt 2", "?*????*"),
    ("Undo", "??????*"),
    ("Redo", "??????*"),
    ("Mark it", "??????*"),
  )

  tab.click(button)
  tab.reload()
  expect drawn_feathers(tab) == looks
}

test "starting over can still be undone after a friend's link is opened in another tab" {
  tab = open_game()
  set_feather(tab, 0, 4)
  start_over(tab)
  _ = open_game("/?bird=ruby&no=5")
  expect tab.is_enabled("Undo")
  tab.click("Undo")
  expect status(tab) == "1 of 7 feathers set"
}

type Errand = open_another | mark_another | turn_this | mark_this

// Saves what another tab would have.
fn run_errand(tab: BrowserTab, errand: Errand, is_heard: Bool) {
  var journal = saved_journal(tab)
  another = Bird { species: :bee, number: 2 }
  var entry = journal.entry_for(if errand == :mark_another { another } else { first_bird })
  match errand {
    :open_another => journal.last_opened = another
    :turn_this => entry.seen_poses.push(5)
    :mark_another | :mark_this => entry.sheet.marks[6] = Mark { tilt: 2 }
  }

  journal.put(entry)
  store_journal(tab, journal, is_heard: is_heard)
}

test "Undo, Redo and a hint last until another tab changes this very sheet" {
  set_time_limit(2m)
  is_heard = each(true, false)
  tab = open_game()
  for tilt in [4, 3] { tab.click("Tilt {tilt}") }
  tab.click("Undo")
  tab.click("Hint")
  for errand in Errand.all {
    run_errand(tab, errand, is_heard)

    // The hint's feather is blank, so this only makes the tab read what's saved.
    tab.click("Erase")
    is_kept = errand != :mark_this
    expect tab.is_enabled("Undo") == is_kept and tab.is_enabled("Redo") == is_kept
    expect tab.is_visible("Mark it") == is_kept
  }
}

test "choosing a tilt doesn't take off the same tilt that another tab set unseen" {
  tab = open_game()
  click_at(tab, layout_of(:bee).feathers[6])
  run_errand(tab, :mark_this, false)
  tab.click("Tilt 2")
  expect chosen_tilts(tab) == ["2"]
}

const presses: List<List<Text>> = [
  ["Tilt 2"],
  ["Tilt 4"],
  ["Erase"],
  ["Undo"],
  ["Choose a bird", "Start this one over", "Start over"],
  ["Choose a bird", "Bee hummingbird"],
  ["Notes", "Tilt 2"],
]

test "nothing that's pressed changes work that the tab hasn't yet shown" {
  set_time_limit(2m)
  tab = open_game()
  tab.click("Tilt 4")
  shown = saved_journal(tab)

  // The first feather is selected. The other tab has changed it, or finished the throat round it.
  var unseen = shown.entry_for(first_bird)
  match each(0..3) {
    0 => unseen.sheet.marks[0] = Mark { tilt: 2 }
    1 => unseen.sheet.marks[0] = Mark { notes: TiltSet.of([1, 2]) }
    else => unseen.sheet = Sheet.filled_with(first_answer)
  }

  for buttons in presses {
    store_journal(tab, shown)

    // These leave a step to undo, and the sheet as it was.
    press_all(tab, "4 4")
    store_journal(tab, Journal { entries: [unseen] }, is_heard: false)
    for button in buttons { tab.click(button) }
    expect saved_journal(tab).entry_for(first_bird).sheet == unseen.sheet

    // Nor is a step left over that would undo it.
    tab.press("ctrl+z")
    expect saved_journal(tab).entry_for(first_bird).sheet == unseen.sheet
  }
}

test "two tabs share the rows that they mark, and each keeps its own picked row" {
  set_time_limit(2m)
  (first, second) = (open_game(), open_game())
  pick_count(first, "BDF")
  pick_count(second, "CDE")
  first.click("Flashes")
  expect tally(second) == "Count 1: 1 flashing, 2 undecided"
  second.click("Black")
  expect saved_options(first) == ". 234 15 234 15 234 ." and first.is_disabled("Undo")
  expect tally(first) == "Count 3: 3 flashing, 0 undecided"
}

test "marking a row changes no feather that another tab marked unseen" {
  set_time_limit(2m)
  tab = open_game()
  pick_count(tab, "BDF")

  // The press is dropped if it would alter that feather, and otherwise goes round it.
  (mark, after) = each(
    (Mark { notes: TiltSet.of([1, 2]) }, ". . . . . 12 ."),
    (Mark { tilt: 4 }, ". 234 . 234 . 4 ."),
  )

  var unseen = Journal {}.entry_for(first_bird)
  unseen.sheet.marks[5] = mark
  store_journal(tab, Journal { entries: [unseen] }, is_heard: false)
  tab.click("Flashes")
  expect saved_options(tab) == after
}

test "a row is dropped when another tab finishes the throat" {
  tab = open_game()
  pick_count(tab, "BDF")
  for sheet in [Sheet.filled_with(first_answer), Sheet.blank(7)] {
    entry = Entry { bird: first_bird, sheet }
    store_journal(tab, Journal { entries: [entry] })
  }

  expect status(tab) == "0 of 7 feathers set" and tally(tab) == ""
}
