// The steps that the page's tests share.
import test_tabs { BrowserTab, TabStorageArea, TestColor, css, open_blank_tab, role, wait }
import ./journal { read_journal }
import ./rules/patch { Feather, Patch }
import ./rules/sheet { Mark }
import ./rules/species { Bird, Species, tiers_of }
import ./rules/tilt { Pose, Tilt }
import ./scene/camera { Camera }
import ./scene/layout { Layout, flower_at }
import ./scene/point { Point }

// This is the first bird's answer.     Its counts in poses 1 to 5, with a dot if one is hidden:
//     4 2                              across   . . 2 1 1    1 2 1 2 1    1 1 2 . .
//    5 3 1                             rising   0 0 1 . .    1 2 3 2 1    . . 1 0 0
//     4 2                              falling  2 2 1 0 0    . 0 1 2 2    1 2 3 2 1
pub const first_answer: List<Tilt> = [4, 2, 5, 3, 1, 4, 2]

pub fn open_game(address: Str = "/") -> BrowserTab {
  tab = open_blank_tab()
  tab.visit(address)
  tab.set_frame_rate(4)
  if tab.is_visible("Set your first throat") { tab.click("Set your first throat") }
  tab
}

// The page saves in :unsent, and earlier versions saved in :local.
pub fn visit_with(area: TabStorageArea, saved: Str, address: Str = "/") -> BrowserTab {
  tab = open_blank_tab()

  // A test can reach :unsent only through a page. The welcome saves nothing.
  if area == :unsent { tab.visit("/") }
  tab.store(area, "feathers", saved, is_heard: false)
  tab.visit(address)
  tab.set_frame_rate(4)
  tab
}

// The first bird's saved options, with a word for each feather, or a dot if it's blank.
pub fn saved_options(tab: BrowserTab) -> Text {
  text = tab.stored(:unsent, "feathers") else panic("the game has saved")
  journal = read_journal(text) else panic("the game saves what it can read")
  words = journal.entry_for(Bird { species: :bee, number: 1 }).sheet.marks.map(mark => {
    if mark == Mark {} { "." } else { mark.options().tilts().map(tilt => "{tilt}").join("") }
  })

  words.join(" ")
}

pub fn layout_of(species: Species) -> Layout { Layout.of(Patch(tiers_of(species))) }

// Where a point of the scene is on the canvas. `retreat` is 1 for a bird that's on show.
pub fn on_canvas(tab: BrowserTab, point: Point, retreat: F64 = 0.0) -> Point {
  box = tab.bounding_box(css("canvas"))
  Camera.fitting(Point { x: box.width, y: box.height }, retreat).to_page(point)
}

pub fn point_to(tab: BrowserTab, point: Point, retreat: F64 = 0.0) {
  place = on_canvas(tab, point, retreat)
  tab.point_at(css("canvas"), place.x, place.y)
}

pub fn click_at(tab: BrowserTab, point: Point) {
  point_to(tab, point)
  tab.pointer_down()
  tab.pointer_up()
}

pub fn click_flower(tab: BrowserTab, pose: Pose) { click_at(tab, flower_at(pose)) }

pub fn set_feather(tab: BrowserTab, feather: Feather, tilt: Int, species: Species = :bee) {
  click_at(tab, layout_of(species).feathers[feather])
  tab.click("Tilt {tilt}")
}

pub fn press_all(tab: BrowserTab, keys: Str) {
  for key in keys.split(' ') { tab.press(key) }
}

// A bee's feathers are named A to G, in reading order.
fn feather_named(letter: u8) -> Feather { letter - 'A' }

pub fn pick(tab: BrowserTab, name: Str) {
  click_at(tab, layout_of(:bee).feathers[feather_named(name[0])])
}

// Picks the count of a bee's row, such as "BDF".
pub fn pick_count(tab: BrowserTab, name: Str) {
  feathers = name.bytes.map(feather_named)
  row = Patch(tiers_of(:bee)).rows.find_where(it => it.feathers.sorted() == feathers)
  click_at(tab, layout_of(:bee).badges[row else panic("there's no such row")])
}

// Turns "Hide the zeros" on or off.
pub fn switch_zeros(tab: BrowserTab) {
  for target in ["Choose a bird", "Hide the zeros", "Close"] { tab.click(target) }
}

pub fn solve_first_bird(tab: BrowserTab) {
  for feather, tilt in first_answer { set_feather(tab, feather, tilt) }
}

pub fn status(tab: BrowserTab) -> Text { tab.texts(css(".progress p")).join(" ") }

// This is empty if no row is picked.
pub fn tally(tab: BrowserTab) -> Text { tab.texts(css(".tally")).join("") }

pub fn spoken(tab: BrowserTab) -> Text { tab.texts(css("#selection")).join("") }

pub fn shows_pose(tab: BrowserTab, pose: Pose) -> Bool {
  tab.name_of(css("canvas")).contains("in pose {pose}")
}

// The tilt buttons that are pressed, which are the selected feather's tilt or its notes.
pub fn chosen_tilts(tab: BrowserTab) -> List<Text> { tab.texts(css(".tilts [aria-pressed=true]")) }

pub fn color_at(tab: BrowserTab, point: Point, retreat: F64 = 0.0) -> TestColor {
  place = on_canvas(tab, point, retreat)
  tab.color_at(css("canvas"), place.x, place.y)
}

// How each feather is drawn, once the picture has settled. One that's set is * if it's flashing and
// . if it's black. One that isn't is + if it glints, - if it's dimmed, and otherwise ?.
pub fn drawn_feathers(tab: BrowserTab, species: Species = :bee, retreat: F64 = 0.0) -> Text {
  wait(2s)
  layout = layout_of(species)
  looks = layout.feathers.map(center => {
    drawn_look(offset => color_at(tab, center + offset * layout.pitch, retreat))
  })

  looks.join("")
}

fn drawn_look(color_of: fn(Point) -> TestColor) -> Text {
  // A feather on show may shimmer white too, but it has no dark plate of notes.
  (sparkle, plate) = (color_of(Point { y: 0.38 }), color_of(Point { y: 0.17 }))
  if min(sparkle.r, min(sparkle.g, sparkle.b)) > 235 and plate.r < 140 { return "+" }
  below_notes = color_of(Point { y: 0.25 })
  if below_notes.r < below_notes.g < below_notes.b - 25 < 70 { return "-" }

  // These spots are clear of the number, the shaft and the threads. A loop may cross one of them.
  (left, right) = (color_of(Point { x: -0.26, y: 0.15 }), color_of(Point { x: 0.26, y: 0.15 }))
  if is_gray(left) or is_gray(right) { "?" } else if brightness(right) > 140 { "*" } else { "." }
}

fn brightness(color: TestColor) -> Int { max(color.r, max(color.g, color.b)) }

fn is_gray(color: TestColor) -> Bool {
  45 < brightness(color) <= 140 and color.g > color.r and (color.g - color.b).abs() < 12
}

pub fn badge_look(tab: BrowserTab, row: Size) -> Text {
  wait(1s)
  color = color_at(tab, layout_of(:bee).badges[row] + Point { y: -20.0 })
  if color.g > 180 { "open" } else if color.r > 180 { "broken" } else { "met" }
}
