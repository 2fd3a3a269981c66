// Writes and reads what the browser has saved, behind the page's back.
import json
import test_tabs { BrowserTab, TabStorageArea, open_blank_tab }
import ../journal { Journal, read_journal }
import ../rules/sheet { Mark }
import ./player { first_bird }
import ./visits { visit }

// The page wrote this while it still saved in :local. The first bee is finished, and Costa's no.
// 812 has two tilts, a note and a second pose.
pub const earlier_save = `{"last_opened":{"species":"costas","number":812},"entries":[`
  + `{"bird":{"species":"bee","number":1},"sheet":{"marks":[`
  + [4, 2, 5, 3, 1, 4, 2].map(tilt => "\{\"tilt\":{tilt},\"notes\":\{\"bits\":0}}").join(",")
  + `]},"seen_poses":[3],"was_finished":true,"is_replay":false},`
  + `{"bird":{"species":"costas","number":812},"sheet":{"marks":[`
  + `{"tilt":2,"notes":{"bits":0}},{"tilt":3,"notes":{"bits":0}},{"notes":{"bits":16}}`
  + `,{"notes":{"bits":0}}`.repeat(24)
  + `]},"seen_poses":[3,4],"was_finished":false,"is_replay":false}]}`

// The page saves in :unsent, and earlier versions saved in :local.
pub fn visit_with(area: TabStorageArea, saved: Str, address: Str = "/") -> BrowserTab {
  tab = open_blank_tab()

  // A test can reach :unsent only through a page. The welcome saves nothing.
  if area == :unsent { tab.visit("/") }
  tab.store(area, "feathers", saved, is_heard: false)
  visit(tab, address)
  tab
}

// Saves as another tab would. A tab that's frozen doesn't hear of it.
pub fn store_text(tab: BrowserTab, text: Str?, is_heard: Bool = true) {
  tab.store(:unsent, "feathers", text, is_heard: is_heard)
}

pub fn store_journal(tab: BrowserTab, journal: Journal, is_heard: Bool = true) {
  store_text(tab, json.encode(journal), is_heard: is_heard)
}

pub fn saved_text(tab: BrowserTab) -> Text? { tab.stored(:unsent, "feathers") }

pub fn saved_journal(tab: BrowserTab) -> Journal {
  text = saved_text(tab) else panic("the game has saved")
  read_journal(text) else panic("the game saves what it can read")
}

// The first bird's saved options, with a word for each feather, or a dot if it's blank.
pub fn saved_options(tab: BrowserTab) -> Text {
  words = saved_journal(tab).entry_for(first_bird).sheet.marks.map(mark => {
    if mark == Mark {} { "." } else { mark.options().tilts().map(tilt => "{tilt}").join("") }
  })

  words.join(" ")
}
