// All that the picture has to show, as a plain value.
import ../rules/clues { Clues, Count }
import ../rules/hint { Hint }
import ../rules/patch { Feather, Patch, Row }
import ../rules/review { Standing, Warnings, standing_of }
import ../rules/setter { set_puzzle }
import ../rules/sheet { Sheet }
import ../rules/species { Bird, Species }
import ../rules/tilt { Pose, facing_forward }
import ./layout { Layout }

// A bird that's on show is seen whole, with no overlay.
pub data Scene {
  species: Species,
  layout: Layout,
  sheet: Sheet,
  pose: Pose,
  is_on_show: Bool,
  overlay: Overlay = Overlay {},
}

pub fn Scene.of_finished(bird: Bird) -> Scene {
  puzzle = set_puzzle(bird)
  Scene {
    species: bird.species,
    layout: Layout.of(puzzle.clues.patch),
    sheet: Sheet.filled_with(puzzle.answer),
    pose: facing_forward,
    is_on_show: true,
  }
}

// What's drawn over the bird in play, apart from the sheet's marks. There's a badge for each row,
// in the patch's order.
pub data Overlay {
  badges: List<Badge> = [],
  selected: Feather = 0,
  traced_rows: List<Size> = [],
  picked_row: Size? = none,
  dashed: Feather? = none,
  warnings: Warnings = Warnings {},
}

// `flashing` is none if the count is hidden.
pub data Badge { row: Row, flashing: Size?, standing: Standing }

// What the player is attending to. `noting` is the feather whose notes may be half written.
pub data Focus {
  selected: Feather,
  picked_row: Size? = none,
  noting: Feather? = none,
  hint: Hint? = none,
}

pub fn Overlay.of(
  clues: Clues,
  sheet: Sheet,
  pose: Pose,
  focus: Focus,
  warnings: Warnings,
) -> Overlay {
  claim result.badges.size == clues.patch.rows.size
  claim every row, badge in result.badges {
    badge == Badge.of(clues, sheet, focus.noting, row, pose)
  }

  claim result.selected == focus.selected and result.picked_row == focus.picked_row
  claim result.warnings == warnings

  Overlay {
    badges: List.filled_by(
      clues.patch.rows.size,
      row => Badge.of(clues, sheet, focus.noting, row, pose),
    ),
    selected: focus.selected,
    traced_rows: rows_traced(clues.patch, focus),
    picked_row: focus.picked_row,
    dashed: if focus.hint is some(:step(:touch(_, neighbor), _)) { neighbor } else { none },
    warnings,
  }
}

// The rows that have threads. A hint's step has only the row that it reasons from, if there's one.
fn rows_traced(patch: Patch, focus: Focus) -> List<Size> {
  match (focus.hint, focus.picked_row) {
    (some(:step(:count(count) | :turn(_, count), _)), _) => [count.row]
    (some(:step(:touch(_, _), _)), _) => []
    (_, some(row)) => [row]
    (_, none) => patch.rows_through(focus.selected)
  }
}

pub fn Badge.of(clues: Clues, sheet: Sheet, noting: Feather?, row: Size, pose: Pose) -> Badge {
  // A badge has a number just if its count is visible, and that number is the count.
  claim result.row == clues.patch.rows[row]
  claim (result.flashing is none)
    == every count in clues.counts { count.row != row or count.pose != pose }
  claim if result.flashing is some(flashing) {
    count = Count { row, pose, flashing }
    clues.counts.has(count) and result.standing == standing_of(count, clues, sheet, noting)
  }

  // A hidden count is never met or broken, so its badge gives nothing away.
  claim if result.flashing is none { result.standing == :open }

  count = clues.count_at(row, pose)
  Badge {
    row: clues.patch.rows[row],
    flashing: count?.flashing,
    standing: count.map(visible => standing_of(visible, clues, sheet, noting)) else :open,
  }
}
