// All that the picture has to show, as a plain value.
import ../rules/clues { Clues, Count }
import ../rules/hint { Hint }
import ../rules/patch { Feather, Row }
import ../rules/review { Standing, clashes, standing_of }
import ../rules/setter { set_puzzle }
import ../rules/sheet { Sheet }
import ../rules/species { Bird, Species }
import ../rules/tilt { Pose, facing_forward }
import ./layout { Layout }

// A bird that's on show is seen whole, with no overlay.
pub data Scene {
  species: Species,
  layout: Layout,
  sheet: Sheet,
  pose: Pose,
  is_on_show: Bool,
  overlay: Overlay = Overlay {},
}

pub fn Scene.of_finished(bird: Bird) -> Scene {
  puzzle = set_puzzle(bird)
  Scene {
    species: bird.species,
    layout: Layout.of(puzzle.clues.patch),
    sheet: Sheet.filled_with(puzzle.answer),
    pose: facing_forward,
    is_on_show: true,
  }
}

// What's drawn over the bird in play, apart from the sheet's marks. There's a badge for each row,
// in the patch's order.
pub data Overlay {
  badges: List<Badge> = [],
  selected: Feather = 0,
  traced_rows: List<Size> = [],
  picked_row: Size? = none,
  dashed: Feather? = none,
  clashes: List<(Feather, Feather)> = [],
  broken_poses: List<Pose> = [],
}

// `flashing` is none if the count is hidden.
pub data Badge { row: Row, flashing: Size?, standing: Standing }

// `noting` is the feather whose notes may be half written.
pub fn Overlay.of(
  clues: Clues,
  sheet: Sheet,
  noting: Feather?,
  pose: Pose,
  selected: Feather,
) -> Overlay {
  claim result.badges.size == clues.patch.rows.size
  claim every row, badge in result.badges { badge == Badge.of(clues, sheet, noting, row, pose) }

  Overlay {
    badges: List.filled_by(clues.patch.rows.size, row => Badge.of(clues, sheet, noting, row, pose)),
    selected,
    traced_rows: clues.patch.rows_through(selected),
    clashes: clashes(clues.patch, sheet, noting),
    broken_poses: review.broken_poses(clues, sheet, noting),
  }
}

// A picked row is the only one that's traced.
pub fn Overlay.picking(take self, picked_row: Size?) -> Overlay {
  claim identical(result, Overlay { ..old self, traced_rows: result.traced_rows, picked_row })

  row = picked_row else return Overlay { ..self, picked_row }
  Overlay { ..self, traced_rows: [row], picked_row }
}

// A hint's step shows only the row or the neighbor that it reasons from.
pub fn Overlay.citing(take self, hint: Hint?) -> Overlay {
  claim identical(result, Overlay {
    ..old self,
    traced_rows: result.traced_rows,
    dashed: result.dashed,
  })

  some(:step(fact, _)) = hint else return self
  match fact {
    :count(count) | :turn(_, count) => Overlay { ..self, traced_rows: [count.row] }
    :touch(_, neighbor) => Overlay { ..self, traced_rows: [], dashed: neighbor }
  }
}

pub fn Badge.of(clues: Clues, sheet: Sheet, noting: Feather?, row: Size, pose: Pose) -> Badge {
  // A badge has a number just if its count is visible, and that number is the count.
  claim result.row == clues.patch.rows[row]
  claim (result.flashing is none)
    == every count in clues.counts { count.row != row or count.pose != pose }
  claim if result.flashing is some(flashing) {
    count = Count { row, pose, flashing }
    clues.counts.has(count) and result.standing == standing_of(count, clues, sheet, noting)
  }

  // A hidden count is never met or broken, so its badge gives nothing away.
  claim if result.flashing is none { result.standing == :open }

  count = clues.count_at(row, pose)
  Badge {
    row: clues.patch.rows[row],
    flashing: count?.flashing,
    standing: count.map(visible => standing_of(visible, clues, sheet, noting)) else :open,
  }
}
