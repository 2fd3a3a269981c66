// Reads digits off the canvas, by their pixels alone.
import test_tabs { BrowserTab, css, wait }
import ../rules/species { Species }
import ../rules/tilt { Pose }
import ../scene/camera { Camera }
import ../scene/point { Point }
import ./player { click_flower, layout_of }

// The digits 0 to 7 of a bold face with no serifs, each stretched to fill its box. They're the mean
// of DejaVu Sans and Liberation Sans, and a + is a cell that's half inked.
const glyphs: List<Text> = [
  " +###+    ++###+    ++####+   ++####+      +##+   +######+    ####+   ########",
  " ######   +####+    +######+  +######+     +##+   +##++++    +#####+  ########",
  "+##  ##+  +++##+    ++   ##+       ##+    +###+   +#+       +#+           +##+",
  "##+  +##    +##+         ##+     ++##+   +#++#+   +####++   ##++++        ##+ ",
  "##+  +##    +##+        +##     +###+    ++ +#+   +######+  #######+     +##+ ",
  "##+  +##    +##+       +##+     +++##+  +#+ +#+    +   ###  ###++###     ##+  ",
  "##+  +##    +##+     +##+          +##  ##++###+       +##  ##+  +##    +##+  ",
  "+#+  ##+    +##+    +##+      ++   ###  ########  ++   +##  ##+  +##    ##+   ",
  "+######   ++####++  ########  #######+      +#+   #######+  +##++##+    ##+   ",
  " +####+   ########  ########  ++####+       +#+   ++###++    +####+    +#+    ",
]

const glyph_count = 8
const glyph_width = 8
const glyph_gap = 2

// A digit is at most about 12 from its own glyph.
const most_mismatch = 18

// The space between samples, as a part of the font's size.
const sample_step = 0.05

// Ink differs from its ground by more than this much green, out of 255.
const least_contrast = 80

// Each row's count in this pose, or a dot if it's hidden.
pub fn counts_in(tab: BrowserTab, species: Species, pose: Pose) -> Text {
  click_flower(tab, pose)
  wait(2s)
  List.filled_by(layout_of(species).badges.size, row => count_on(tab, species, row)).join("")
}

pub fn count_on(tab: BrowserTab, species: Species, row: Size) -> Text {
  layout = layout_of(species)
  digit_at(tab, layout.badges[row], layout.badge_radius() * 1.25)
}

// The digit that's written at this point of the scene, in a font of this size. It's "." if nothing
// is written there, and "?" if what's there is like none of the glyphs.
pub fn digit_at(tab: BrowserTab, center: Point, size: F64) -> Text {
  box = tab.bounding_box(css("canvas"))
  camera = Camera.fitting(Point { x: box.width, y: box.height }, 0.0)
  (place, step) = (camera.to_page(center), size * camera.scale * sample_step)
  if is_blank(tab, place, step) { return "." }

  ink = ink_around(tab, place, step)
  mismatches = List.filled_by(glyph_count, digit => (mismatch(ink, digit), digit))
  (least, nearest) = mismatches.min() else panic("there are glyphs")
  if least > most_mismatch { "?" } else { "{nearest}" }
}

// Every digit crosses the middle of its place, and leaves a gap somewhere down it.
fn is_blank(tab: BrowserTab, center: Point, step: F64) -> Bool {
  (_, spread) = span(List.filled_by(17, line => green_at(tab, center, step, 0, line - 8)))
  spread <= least_contrast
}

// The samples whose color stands out from the ground, each as its column and its line.
fn ink_around(tab: BrowserTab, center: Point, step: F64) -> List<(Int, Int)> {
  ground = green_at(tab, center, step, 0, -11)
  var ink = List<(Int, Int)>()
  for column in -6..=6 {
    for line in -9..=9 {
      contrast = (green_at(tab, center, step, column, line) - ground).abs()
      if contrast > least_contrast { ink.push((column, line)) }
    }
  }

  ink
}

fn green_at(tab: BrowserTab, center: Point, step: F64, column: Int, line: Int) -> Int {
  tab.color_at(css("canvas"), center.x + F64(column) * step, center.y + F64(line) * step).g
}

// How far the ink is from a digit's glyph, from 0 to 100.
fn mismatch(ink: [(Int, Int)], digit: Int) -> Int {
  (left, width) = span(ink.map(sample => sample.0))
  (top, height) = span(ink.map(sample => sample.1))
  var total = 0.0
  for line, cells in glyphs {
    for column in 0..glyph_width {
      covered = ink.sum(((x, y)) => {
        overlap(x - left, width, column, glyph_width) * overlap(y - top, height, line, glyphs.size)
      })

      wanted = ink_in(cells[digit * (glyph_width + glyph_gap) + column])
      total += (F64(covered) / F64(width * height) - wanted).powi(2)
    }
  }

  (100.0 * total / F64(glyph_width * glyphs.size)).to_int_clamped(0, 100)
}

table ink_in(cell: u8) -> F64 {
  '#'  => 1.0
  '+'  => 0.5
  else => 0.0
}

// How much of a cell a sample covers along one side of the box, where `samples` is all of it.
fn overlap(sample: Int, samples: Int, cell: Int, cells: Int) -> Int {
  max(0, min((sample + 1) * cells, (cell + 1) * samples) - max(sample * cells, cell * samples))
}

// The least of the numbers, and how many there are from that to the greatest.
fn span(numbers: [Int]) -> (Int, Int) {
  sorted = numbers.sorted()
  (sorted[0], sorted[sorted.size - 1] - sorted[0] + 1)
}
