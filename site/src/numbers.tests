// The numbers on the canvas, as a player would read them.
import test_tabs { BrowserTab, wait }
import ./rules/patch { Feather }
import ./rules/pinned { first_counts_of }
import ./rules/species { Species }
import ./rules/tilt { all_poses }
import ./scene/layout { flower_at }
import ./scene/point { Point }
import ./support/digits { count_on, counts_in, digit_at }
import ./support/player { click_at, click_flower, first_answer, layout_of, set_feather }
import ./support/visits { open_game }

with test_tabs

test "the bird shows every count that's visible, and none that's hidden" {
  set_time_limit(3m)
  species = each(Species.bee, Species.fiery)
  tab = open_game("/?bird={species.name}&no=1")
  expect all_poses.map(pose => counts_in(tab, species, pose)).join(" ") == first_counts_of(species)
}

test "a count of seven, which is a whole row of the largest throat, is shown in full" {
  tab = open_game("/?bird=fiery&no=2")
  wait(2s)
  expect count_on(tab, :fiery, 10) == "7"
}

test "a count keeps its number when it's met or broken" {
  set_time_limit(2m)
  tab = open_game()

  // The last feather is wrong, which breaks two of the counts in pose 4 and meets the rest.
  for feather, tilt in first_answer {
    set_feather(tab, feather, if feather == 6 { 3 } else { tilt })
  }

  expect counts_in(tab, :bee, 4) == "12..20022"
}

// The size of a feather's drawing is given in hundredths of its width.
fn digit_on_feather(tab: BrowserTab, feather: Feather, offset: Point, size: F64) -> Text {
  layout = layout_of(:bee)
  scale = layout.pitch / 100.0
  digit_at(tab, layout.feathers[feather] + offset * scale, size * scale)
}

test "a feather shows the number of its tilt, whether it's flashing or black" {
  set_time_limit(2m)
  tab = open_game()
  for feather, tilt in [1, 2, 3, 4, 5] { set_feather(tab, feather, tilt) }
  for pose in [1, 4] {
    click_flower(tab, pose)
    wait(2s)
    expect List.filled_by(5, feather => digit_on_feather(tab, feather, Point {}, 29.0)).join("")
      == "12345"
  }
}

// Reads a line of this many notes, which is this far below the feather's middle.
fn notes_on(tab: BrowserTab, feather: Feather, count: Size, y: F64) -> Text {
  digits = List.filled_by(count, place => {
    digit_on_feather(tab, feather, Point { x: F64(2 * place - count + 1) * 10.0, y }, 26.0)
  })

  digits.join("")
}

test "a feather shows each of its notes, in order, on one line or two" {
  set_time_limit(2m)
  tab = open_game()
  tab.click("Notes")
  for feather, notes in ["2", "41", "532", "5421", "31524"] {
    click_at(tab, layout_of(:bee).feathers[feather])
    for note in notes.chars { tab.click("Tilt {note}") }
  }

  wait(2s)
  expect [1, 2, 3].map(count => notes_on(tab, count - 1, count, 4.0)) == ["2", "14", "235"]
  expect [notes_on(tab, 3, 2, -9.0), notes_on(tab, 3, 2, 17.0)] == ["12", "45"]
  expect [notes_on(tab, 4, 3, -9.0), notes_on(tab, 4, 2, 17.0)] == ["123", "45"]
}

test "each flower shows the number of its pose" {
  tab = open_game()
  wait(2s)

  // The flower that the bird faces is larger.
  sizes = [17.0, 17.0, 22.3, 17.0, 17.0]
  expect all_poses.map(pose => digit_at(tab, flower_at(pose), sizes[pose - 1])).join("") == "12345"
}
