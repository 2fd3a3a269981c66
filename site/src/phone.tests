// What a phone's screen has to show at once.
import json
import test_tabs { BoundingBox, BrowserTab, css, wait }
import ./journal { Entry, Journal }
import ./rules/sheet { Sheet }
import ./rules/species { Bird }
import ./scene/point { Point }
import ./support/pixels { drawn_feathers }
import ./support/player {
  click_at, first_answer, layout_of, on_canvas, set_feather, spoken, status, tally, tap_below_seven,
}
import ./support/saves { store_journal, visit_with }
import ./support/visits { Phone, begin, open_game, open_page, open_phone, phone_sizes }

with test_tabs

// The part of the window that the largest throat takes up, with its counts.
fn throat_box(tab: BrowserTab) -> BoundingBox {
  layout = layout_of(:fiery)
  centers = layout.feathers + layout.badges
  (xs, ys) = (centers.map(center => center.x), centers.map(center => center.y))
  margin = Point { x: 0.6, y: 0.6 } * layout.pitch
  start = on_canvas(tab, Point { x: xs.min() else 0.0, y: ys.min() else 0.0 } - margin)
  end = on_canvas(tab, Point { x: xs.max() else 0.0, y: ys.max() else 0.0 } + margin)
  canvas = tab.bounding_box(css("canvas"))
  BoundingBox {
    x: canvas.x + start.x,
    y: canvas.y + start.y,
    width: end.x - start.x,
    height: end.y - start.y,
  }
}

// Whether the throat and all of these are wholly on the screen, and none covers another.
fn Phone.shows_throat_with(self, selectors: [Text]) -> Bool {
  boxes = selectors.flat_map(selector => @tab.bounding_boxes(css(selector))) + [throat_box(@tab)]
  boxes.all(box => {
    is_inside = box.x >= 0.0
      and box.y >= 0.0
      and box.x + box.width <= F64(@width)
      and box.y + box.height <= F64(@height)

    is_inside and boxes.count(other => other.overlaps(box)) == 1
  })
}

// Whether there's only sky under the caption. Leaves are greener than that, and flowers brighter.
fn is_caption_clear(tab: BrowserTab) -> Bool {
  wait(2s)
  (box, canvas) = (tab.bounding_box(css(".caption")), tab.bounding_box(css("canvas")))
  for column in 0..=15 {
    for line in 0..=15 {
      x = box.x - canvas.x + box.width * F64(column) / 15.0
      y = box.y - canvas.y + box.height * F64(line) / 15.0
      color = tab.color_at(css("canvas"), x, y)
      if color.g - color.b > 20 or color.r > 100 or color.b > color.g + 10 { return false }
    }
  }

  true
}

test "on a phone, the largest throat and the buttons that set it fit on one screen" {
  tab = open_game("/?bird=fiery&no=1")
  (width, height) = each((390, 740), (320, 568))
  tab.resize(width, height)
  tools = tab.bounding_box(css(".tools"))
  expect tools.y + tools.height <= F64(height)
  expect not tab.overflows_horizontally(css("html"))
    and not tab.overflows_horizontally(css("aside"))
  set_feather(tab, 36, 3, :fiery)
  expect drawn_feathers(tab, :fiery) == "?".repeat(36) + "*"
}

test "a hint is on screen with the throat that it explains, and then the tilts are" {
  set_time_limit(2m)
  phone = open_phone(each(phone_sizes), "/?bird=fiery&no=3")
  phone.tab.click("Hint")
  expect phone.shows_throat_with([".hint p", ".hint button"])
  phone.tab.click("Mark it")
  expect phone.shows_throat_with([".tilts button"])
}

test "a warning is on screen with the throat and the tilts" {
  set_time_limit(2m)
  phone = open_phone(each(phone_sizes), "/?bird=fiery&no=3")
  for feather, tilt in [1, 5] { set_feather(phone.tab, feather, tilt, :fiery) }
  expect status(phone.tab) == "Touching feathers are over two steps apart."
  expect phone.shows_throat_with([".progress p", ".tilts button"])
}

test "the words about picking a flower are clear of the leaves and flowers" {
  set_time_limit(2m)
  expect is_caption_clear(open_phone(each(phone_sizes), "/?bird=fiery&no=3").tab)
}

const more_sizes = phone_sizes + [(360, 640), (430, 932), (768, 1024)]

type Ending = marked | left | feather_picked

test "wherever the page was scrolled to, a hint and then the tilts come with the whole throat" {
  set_time_limit(4m)

  // This bird's first hint is of the longest kind.
  phone = open_phone(each(more_sizes), "/?bird=fiery&no=13")
  tab = phone.tab
  for ending in Ending.all.reversed() {
    tab.scroll_by(css("canvas"), 0.0, 2000.0)
    tab.click("Hint")
    expect tab.has_text(css(".hint p"), "That turn lights tilt 4 and darkens tilt 1")
    expect phone.shows_throat_with([".progress p", ".hint p", ".hint button"])

    // The player looks at the notebook.
    tab.scroll_by(css(".hint"), 0.0, 2000.0)
    match ending {
      :marked => tab.click("Mark it")
      :left => tab.click("Leave it to me")
      :feather_picked => click_at(tab, layout_of(:fiery).feathers[36])
    }

    expect phone.shows_throat_with([".progress p", ".tilts button", ".tools button"])
  }
}

test "a full, wrong throat is on screen with the longest warning, and with its hint" {
  set_time_limit(2m)
  bird = Bird { species: :fiery, number: 3 }
  entry = Entry { bird, sheet: Sheet.filled_with(List.filled(37, 3)) }
  tab = visit_with(:local, json.encode(Journal { last_opened: bird, entries: [entry] }))
  for (width, height) in more_sizes {
    tab.resize(width, height)
    phone = Phone { tab, width, height }
    expect status(tab) == "Counts in poses 1, 2, 3, 4 and 5 can’t be met."
    expect phone.shows_throat_with([".progress p", ".tilts button", ".tools button"])
    tab.click("Hint")
    expect phone.shows_throat_with([".progress p", ".hint p", ".hint button"])
    tab.click("Leave it to me")
  }
}

test "every caption has only sky behind it" {
  set_time_limit(3m)
  tab = open_page()
  if each(false, true) { begin(tab) }
  for (width, height) in more_sizes {
    tab.resize(width, height)
    expect is_caption_clear(tab)
  }
}

test "both notices leave the throat and the buttons clear" {
  set_time_limit(2m)
  (width, height) = each(phone_sizes)
  tab = visit_with(:local, `{"last_opened":{"species":"fiery","number":3},"entries":[7]}`, "/?no=1")
  tab.resize(width, height)
  phone = Phone { tab, width, height }
  expect tab.count(css(".toast")) == 2
  expect phone.shows_throat_with([".toast", ".progress p", ".tilts button", ".tools button"])
}

const marking_parts: List<Text> = [
  ".progress p", ".tilts button", ".verdicts button", ".tools button",
]

test "a row is tallied and marked on screen with the whole throat, whose feathers keep their size" {
  set_time_limit(2m)
  (size, least_pitch) = each(((390, 740), 37.6), ((320, 568), 25.2))
  phone = open_phone(size, "/?bird=fiery&no=3")
  tab = phone.tab
  tap_below_seven(tab, 0.0)
  expect tally(tab) == "Count 7: 0 flashing, 7 undecided"
  expect phone.shows_throat_with(marking_parts + [".tally"])
  pitch = on_canvas(tab, Point { x: layout_of(:fiery).pitch }) - on_canvas(tab, Point {})
  expect pitch.x >= least_pitch

  tab.tap("Flashes")
  expect tally(tab) == "Count 7: 7 flashing, 0 undecided"
  expect spoken(tab) == "Line 7, feather 4: noted as 2, 3 or 4, flashing"
  expect drawn_feathers(tab, :fiery)
    == "+??? ?+??? ??+??? ???+??? ???+?? ???+? ???+".replace(" ", "")
}

test "the switch that hides the zeros is on screen as the list opens, and a finger turns it" {
  set_time_limit(2m)
  phone = open_phone(each(phone_sizes), "/?bird=bee&no=1")
  tab = phone.tab
  tab.tap("Choose a bird")
  wait(1s)
  (box, list) = (tab.bounding_box(css(".zeros")), tab.bounding_box(css("dialog")))
  expect box.height >= 44.0 and not tab.overflows_horizontally(css("dialog"))
  expect 0.0 <= list.y <= box.y and box.y + box.height <= list.y + list.height <= F64(phone.height)
  for is_on in [true, false] {
    tab.tap("Hide the zeros")
    expect tab.is_checked("Hide the zeros") == is_on
  }
}

test "the longest tally, and the longest heading in its place, push nothing off any screen" {
  set_time_limit(3m)
  phone = open_phone(each(more_sizes), "/?bird=fiery&no=3")
  phone.tab.click("Notes")
  expect phone.shows_throat_with(marking_parts + [".pad h2"])
  phone.tab.press("r")
  expect tally(phone.tab) == "Count hidden: 0 flashing, 4 undecided"
  expect phone.shows_throat_with(marking_parts + [".tally"])
  expect not phone.tab.overflows_horizontally(css("html"))
}

fn scroll_to_list(tab: BrowserTab) {
  tab.scroll_by(css("aside"), 0.0, 2000.0)
  tab.tap("Choose a bird")

  // A tap in the instant that the list opens can go unheard.
  wait(1s)
}

fn Phone.shows_whole(self, selector: Str) -> Bool {
  boxes = @tab.bounding_boxes(css(selector))
  not boxes.is_empty() and boxes.all(box => 0.0 <= box.y and box.y + box.height <= F64(@height))
}

test "choosing a bird or starting over shows the title, the picture and the tilts" {
  set_time_limit(2m)
  phone = open_phone((320, 568), "/?bird=costas&no=812")
  tab = phone.tab
  tab.tap("Tilt 3")
  ways: List<List<Text>> = [
    ["Ruby-throated hummingbird"],
    [css("dialog button", showing: "no. 812")],
    ["Start this one over", "Start over"],
  ]

  for taps in ways {
    scroll_to_list(tab)
    for target in taps { tab.tap(target) }
    wait(1s)
    expect ["h1", "canvas", ".tilts button"].all(selector => phone.shows_whole(selector))
  }

  scroll_to_list(tab)
  tab.tap("Close")
  wait(1s)
  expect not phone.shows_whole("canvas")
}

type Phase = playing | hinting | finished

// The first bee is open, and a Costa's is under way too.
fn come_to(tab: BrowserTab, phase: Phase) {
  var sheet = Sheet.filled_with(first_answer)
  if phase != :finished { sheet.marks[0].erase() }
  bee = Entry { bird: Bird { species: :bee, number: 1 }, sheet, was_finished: phase == :finished }
  var other = Journal {}.entry_for(Bird { species: :costas, number: 812 })
  other.sheet.marks[0].toggle_tilt(3)
  store_journal(tab, Journal { entries: [bee, other] }, is_heard: false)
  tab.visit("/?bird=bee&no=1")
  if phase == :hinting { tab.press("h") }
}

fn page_top(tab: BrowserTab) -> F64 {
  wait(1s)
  tab.bounding_box(css("main")).y
}

test "however the list is left, the page goes to its top just if a bird was chosen or started over" {
  set_time_limit(3m)
  phase = each(Phase.all)
  tab = open_phone((320, 480), "/").tab
  tab.set_reduced_motion(true)
  come_to(tab, phase)

  dismissals: List<List<Text>> = [["Close"], ["Start this one over", "Keep my work"], []]
  for presses in dismissals {
    tab.scroll_by(css("aside"), 0.0, 2000.0)
    tab.focus("Choose a bird")
    before = page_top(tab)
    tab.press("enter")
    for target in presses { tab.tap(target) }
    if presses.is_empty() { tab.press("escape") }
    expect tab.count(css("dialog")) == 0 and page_top(tab) == before and before < 0.0
  }

  tab.tap("Choose a bird")
  birds = tab.texts(css(".choice small"))
  expect birds.size >= 6
  choices: List<List<Text>> = birds.map(words => [css(".choice", showing: words)])
  for place, presses in choices + [["Start this one over", "Start over"]] {
    come_to(tab, phase)
    scroll_to_list(tab)
    for target in presses {
      if place % 2 == 0 { tab.tap(target) } else { tab.press_in(target, "enter") }
    }

    expect page_top(tab) == 0.0
  }
}
