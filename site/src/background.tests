// What a tab shows after a time in the background.
import test_tabs { BrowserTab, TestColor, open_blank_tab, wait }
import ./journal { Entry, Journal }
import ./rules/sheet { Mark, Sheet }
import ./rules/species { Bird, Species }
import ./scene/point { Point }
import ./support/pixels { color_at }
import ./support/player { first_answer }
import ./support/saves { store_journal }

with test_tabs

fn begun(species: Species) -> Journal {
  bird = Bird { species, number: 1 }
  var entry = Journal {}.entry_for(bird)
  entry.sheet.marks[0] = Mark { tilt: 3 }
  Journal { last_opened: bird, entries: [entry] }
}

// Some of the picture's pixels, from the flowers down to the body.
fn samples(tab: BrowserTab) -> List<TestColor> {
  wait(1s)
  List.filled_by(50, place => {
    color_at(tab, Point { x: F64(place % 5 - 2) * 110.0, y: F64(place / 5) * 90.0 + 50.0 })
  })
}

test "a tab shows the open bird whole, whichever it had when it was last drawn, or if it never was" {
  set_time_limit(2m)
  was_drawn = each(false, true)
  bee = Bird { species: :bee, number: 1 }
  finished = Journal {
    last_opened: bee,
    entries: [Entry { bird: bee, sheet: Sheet.filled_with(first_answer), was_finished: true }],
  }

  // The welcome is first, and then come larger birds, smaller ones and one that's on show.
  journals = [Journal {}, begun(:bee), begun(:ruby), begun(:fiery), begun(:annas), finished]
  tab = open_blank_tab()
  tab.set_reduced_motion(true)
  tab.visit("/")
  for later in 1..journals.size {
    store_journal(tab, journals[later - 1], is_heard: false)
    if not was_drawn { tab.hide() }
    tab.visit("/")
    if was_drawn {
      wait(1s)
      tab.hide()
    }

    // This is how the work that a crash took comes back.
    store_journal(tab, journals[later])
    wait(2s)
    tab.show()
    shown = samples(tab)
    address = tab.address()
    tab.reload()
    expect address.contains(journals[later].entries[0].bird.species.name) and shown == samples(tab)
  }
}
