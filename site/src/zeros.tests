// Hiding the zeros. The bee's rows are AB, CDE, FG, AC, BDF, EG, BE, CF and ADG, in that order.
import test_tabs { BrowserTab, css, wait }
import ./rules/species { Species }
import ./rules/tilt { Pose, all_poses }
import ./support/digits { counts_in }
import ./support/pixels { badge_look, color_at, warned_poses }
import ./support/player {
  chosen_tilts, click_flower, counts, held_tilts, is_finished, layout_of, pick_count, press_all,
  shows_pose, spoken, status, switch_zeros, tally,
}
import ./support/saves { saved_options, saved_text }
import ./support/visits { open_game, visit }

with test_tabs

// The rows whose badges are blank in this pose.
fn blank_rows(tab: BrowserTab, species: Species, pose: Pose) -> List<Int> {
  click_flower(tab, pose)
  wait(2s)
  badges = layout_of(species).badges
  List.filled_by(badges.size, row => row).filter(row => {
    color = color_at(tab, badges[row])
    (color.r, color.g, color.b) == (34, 52, 58)
  })
}

fn shown_in_all_poses(tab: BrowserTab, species: Species) -> Int {
  all_poses.sum(pose => layout_of(species).badges.size - blank_rows(tab, species, pose).size)
}

test "the switch hides the zeros and no other count, and then brings them back" {
  set_time_limit(3m)
  tab = open_game()
  switch_zeros(tab)
  expect counts_in(tab, :bee, 2) == ".21.2.2.2" and blank_rows(tab, :bee, 2) == [0, 3, 5, 7]
  expect blank_rows(tab, :bee, 3) == [] and shown_in_all_poses(tab, :bee) == 29
  switch_zeros(tab)
  expect counts_in(tab, :bee, 2) == ".2102.202" and shown_in_all_poses(tab, :bee) == 36
}

test "the switch holds for whichever bird is open" {
  set_time_limit(3m)
  tab = open_game()
  switch_zeros(tab)
  for (species, number, shown) in [(Species.ruby, 3, 31), (:annas, 9, 30), (:fiery, 7, 44)] {
    visit(tab, "/?bird={species.name}&no={number}")
    expect shown_in_all_poses(tab, species) == shown
  }
}

test "a zero that the bird needs still shows" {
  set_time_limit(2m)
  tab = open_game("/?bird=ruby&no=20")
  switch_zeros(tab)
  expect counts_in(tab, :ruby, 3).bytes.find('0') == 4
}

test "the notebook has a dot for a hidden zero, and concludes nothing from it" {
  set_time_limit(2m)
  tab = open_game()
  for pose in all_poses { click_flower(tab, pose) }
  held = [1, 2, 3].map(line => held_tilts(tab, line))
  expect counts(tab) == "··211 001·· 12321" and held[1] == ["4"]
  switch_zeros(tab)
  expect counts(tab) == "··211 ··1·· 12321"
  expect [1, 2, 3].map(line => held_tilts(tab, line)) == [held[0], [], held[2]]
  expect tab.count(css("[class='count unseen'][role=img][aria-label=Hidden]")) == 6
}

test "a hidden zero is never broken, though a hint still finds the wrong feather" {
  set_time_limit(2m)
  tab = open_game()
  tab.click("Tilt 3")
  expect status(tab) == "A count in pose 2 can’t be met." and warned_poses(tab) == [2]
  switch_zeros(tab)
  expect status(tab) == "1 of 7 feathers set" and warned_poses(tab) == []
  expect chosen_tilts(tab) == ["3"]
  tab.click("Hint")
  expect tab.is_visible("The outlined feather has the wrong tilt.")
  switch_zeros(tab)
  expect tab.count(css(".hint")) == 0
  expect status(tab) == "A count in pose 2 can’t be met." and warned_poses(tab) == [2]
}

test "a hidden zero's row can be picked and marked, and is met once the zero is back" {
  set_time_limit(2m)
  tab = open_game()
  switch_zeros(tab)
  click_flower(tab, 2)
  pick_count(tab, "AC")
  expect tally(tab) == "Count hidden: 0 flashing, 2 undecided"
  tab.click("Black")
  expect saved_options(tab) == "45 . 45 . . . ." and tab.count(css(".count.met")) == 0
  expect blank_rows(tab, :bee, 2) == [0, 3, 5, 7]

  switch_zeros(tab)
  expect tally(tab) == "Count 0: 0 flashing, 0 undecided"
  expect badge_look(tab, 3) == "met" and tab.texts(css(".count.met")) == ["0"]
  tab.click("Undo")
  expect saved_options(tab) == ". . . . . . ." and counts(tab) == "?·2?? ?01?? ?23??"
}

test "hints finish the throat without the zeros, and it counts as finished once" {
  set_time_limit(3m)
  tab = open_game()
  switch_zeros(tab)
  while not is_finished(tab) {
    tab.click("Hint")

    // These are the ways in which a hint cites a count of 0, and the bee has none left.
    for words in ["no flashes", "from 0", "to 0"] { expect not tab.has_text(css(".hint"), words) }
    tab.click("Mark it")
  }

  tab.click("Choose a bird")
  for _ in 0..2 {
    expect saved_options(tab) == "4 2 5 3 1 4 2" and tab.texts(css(".badge")) == ["1 finished"]
    expect tab.count(css(".finished")) == 1
    tab.click("Hide the zeros")
  }
}

test "switching leaves the list open, and the play, the saved work, Undo and Redo as they were" {
  set_time_limit(2m)
  tab = open_game()
  press_all(tab, "4 right n 1 2 3 ctrl+z e e q r")
  (work, selection) = (saved_text(tab), spoken(tab))
  tab.click("Choose a bird")
  for notebook in ["??211 ??321 ??1··", "??211 ??321 ??100"] {
    tab.click("Hide the zeros")
    expect tab.is_visible("Close") and counts(tab) == notebook
    expect saved_text(tab) == work and spoken(tab) == selection
    expect tally(tab) == "Count 1: 1 flashing, 0 undecided"
  }

  tab.click("Close")
  expect shows_pose(tab, 4)
  tab.click("Redo")
  expect saved_options(tab) == "4 123 . . . . ."
  for _ in 0..4 { tab.click("Undo") }
  expect saved_options(tab) == ". . . . . . ." and tab.is_disabled("Undo")
}

test "the help explains the switch, and why a zero may stay" {
  tab = open_game()
  tab.click("How to play")
  expect tab.has_text(css(".help"), "turn on Hide the zeros in the list of birds")
  expect tab.has_text(css(".help"), "A zero stays only if the bird needs it")
}
