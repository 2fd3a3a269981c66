// What a player does to the page, and the words that they read on it. All the steps that the page's
// tests share are in this folder.
import test_tabs { BrowserTab, css }
import ../rules/patch { Feather, Patch }
import ../rules/species { Bird, Species, tiers_of }
import ../rules/tilt { Pose, Tilt }
import ../scene/camera { Camera }
import ../scene/layout { Layout, flower_at }
import ../scene/point { Point }

// This is the first bird's answer.     Its counts in poses 1 to 5, with a dot if one is hidden:
//     4 2                              across   . . 2 1 1    1 2 1 2 1    1 1 2 . .
//    5 3 1                             rising   0 0 1 . .    1 2 3 2 1    . . 1 0 0
//     4 2                              falling  2 2 1 0 0    . 0 1 2 2    1 2 3 2 1
pub const first_answer: List<Tilt> = [4, 2, 5, 3, 1, 4, 2]

pub const first_bird = Bird { species: :bee, number: 1 }

pub fn layout_of(species: Species) -> Layout { Layout.of(Patch(tiers_of(species))) }

// Where a point of the scene is on the canvas. `retreat` is 1 for a bird that's on show.
pub fn on_canvas(tab: BrowserTab, point: Point, retreat: F64 = 0.0) -> Point {
  box = tab.bounding_box(css("canvas"))
  Camera.fitting(Point { x: box.width, y: box.height }, retreat).to_page(point)
}

pub fn point_to(tab: BrowserTab, point: Point, retreat: F64 = 0.0) {
  place = on_canvas(tab, point, retreat)
  tab.point_at(css("canvas"), place.x, place.y)
}

pub fn click_at(tab: BrowserTab, point: Point) {
  point_to(tab, point)
  tab.pointer_down()
  tab.pointer_up()
}

pub fn click_flower(tab: BrowserTab, pose: Pose) { click_at(tab, flower_at(pose)) }

pub fn set_feather(tab: BrowserTab, feather: Feather, tilt: Int, species: Species = :bee) {
  click_at(tab, layout_of(species).feathers[feather])
  tab.click("Tilt {tilt}")
}

pub fn press_all(tab: BrowserTab, keys: Str) {
  for key in keys.split(' ') { tab.press(key) }
}

// A bee's feathers are named A to G, in reading order.
fn feather_named(letter: u8) -> Feather { letter - 'A' }

pub fn pick(tab: BrowserTab, name: Str) {
  click_at(tab, layout_of(:bee).feathers[feather_named(name[0])])
}

// Picks the count of a bee's row, such as "BDF".
pub fn pick_count(tab: BrowserTab, name: Str) {
  feathers = name.bytes.map(feather_named)
  row = Patch(tiers_of(:bee)).rows.find_where(it => it.feathers.sorted() == feathers)
  click_at(tab, layout_of(:bee).badges[row else panic("there's no such row")])
}

// Taps this many pixels below the count 7 of fiery no. 3, which is the lowest on the right.
pub fn tap_below_seven(tab: BrowserTab, pixels: F64) {
  place = on_canvas(tab, layout_of(:fiery).badges[20])
  tab.finger_down(css("canvas"), place.x, place.y + pixels)
  tab.finger_up()
}

pub fn choose_bird(tab: BrowserTab, target: Str) {
  tab.click("Choose a bird")
  tab.click(target)
}

pub fn ask_to_start_over(tab: BrowserTab) {
  tab.click("Choose a bird")
  tab.click("Start this one over")
}

pub fn start_over(tab: BrowserTab) {
  ask_to_start_over(tab)
  tab.click("Start over")
}

// Turns "Hide the zeros" on or off.
pub fn switch_zeros(tab: BrowserTab) {
  for target in ["Choose a bird", "Hide the zeros", "Close"] { tab.click(target) }
}

pub fn solve_first_bird(tab: BrowserTab) {
  for feather, tilt in first_answer { set_feather(tab, feather, tilt) }
}

pub fn is_finished(tab: BrowserTab) -> Bool { tab.is_visible("Every feather is in its place") }

pub fn bird_name(tab: BrowserTab) -> Text { tab.texts(css(".bird-name")).join("") }

pub fn status(tab: BrowserTab) -> Text { tab.texts(css(".progress p")).join(" ") }

// The progress bar has this even while a warning takes its place in the status.
pub fn set_count(tab: BrowserTab) -> Text { tab.attribute(css("progress"), "value") else "" }

// This is empty if no row is picked.
pub fn tally(tab: BrowserTab) -> Text { tab.texts(css(".tally")).join("") }

pub fn spoken(tab: BrowserTab) -> Text { tab.texts(css("#selection")).join("") }

pub fn shows_pose(tab: BrowserTab, pose: Pose) -> Bool {
  tab.name_of(css("canvas")).contains("in pose {pose}")
}

// The tilt buttons that are pressed, which are the selected feather's tilt or its notes.
pub fn chosen_tilts(tab: BrowserTab) -> List<Text> { tab.texts(css(".tilts [aria-pressed=true]")) }

// The notebook's counts, with a word for each of its rows.
pub fn counts(tab: BrowserTab) -> Text {
  tab.texts(css(".count")).chunks(5).map(row => row.join("")).list().join(" ")
}

// The notebook has three counts for each pose that the head hasn't been turned to.
pub fn unread_counts(tab: BrowserTab) -> Int { tab.count(css("[aria-label='Not read yet']")) }

pub fn held_tilts(tab: BrowserTab, line: Int) -> List<Text> {
  tab.texts(css("tr[aria-rowindex='{line + 1}'] .held b"))
}
