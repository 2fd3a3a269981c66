// The counts of the selected feather's three rows, side by side, so that nobody has to remember
// them. A pose's counts are written down only once the head has been turned to it.
import fields
import icons { Icon }
import extra/data_table
import ./game
import ./paint/overlay { color_of }
import ./rules/comparing { tilts_revealed }
import ./rules/patch { Direction }
import ./rules/tilt { Pose, all_poses, tilts_flashing_in }
import ./scene/plumage { plumage_of }
import ./scene/scene { Badge }
import ./words

data Line { row: Size }
Line is fields.Fields

fn column(name: Str, label: Str) -> data_table.Column {
  data_table.column(name, label, sortable: false, has_data: false)
}

// A pose's column is named by its number.
fn pose_of(column_name: Str) -> Pose? { Pose.of(try column_name.to_int()) }

pub view Notebook() {
  live columns = [column("direction", "Pose")]
    + all_poses.map(pose => column("{pose}", "Pose {pose}"))
    + [column("holds", "Must hold")]

  live lines = game.puzzle.clues.patch.rows_through(game.selected).map(row => Line { row })
  live table = data_table.table(@lines, line => "{line.row}", @columns, is_paged: false)

  <section class="notebook">
    <h2>"Flashes along its three rows"</h2>
    <data_table.Table table={@table} label="Flash counts" cards={false}>
      view header(index, heading) {
        if pose_of(heading.field) is some(pose) {
          <th scope="col"><PoseButton pose={pose}/></th>
        } else {
          <data_table.Header table={@table} index={index} column={heading}/>
        }
      }

      view cell(line, name) {
        if pose_of(name) is some(pose) {
          <CountCell row={line.row} pose={pose}/>
        } else if name == "holds" {
          <HeldTilts row={line.row}/>
        } else {
          <RowSign direction={game.puzzle.clues.patch.rows[line.row].direction}/>
        }
      }
    </data_table.Table>
    <p class="muted">
      "In pose {game.pose}, tilts {words.listing(tilts_flashing_in(game.pose), "and")} flash."
      if game.seen_poses.size < all_poses.size { " Turn the head to read the other poses." }
    </p>
  </section>
}

view PoseButton(pose: Pose) {
  <button
    class="plain pose"
    aria-label="Pose {pose}"
    aria-pressed={game.pose == pose}
    on.click={game.turn_to(pose)}
  >
    "{pose}"
  </button>
}

view RowSign(direction: Direction) {
  <span
    class="sign {direction.name}"
    role="img"
    aria-label="The {direction.name} row"
    style.color={color_of(direction)}
  >
    <Icon name={icons.minus}/>
  </span>
}

view CountCell(row: Size, pose: Pose) {
  live badge = Badge.of(game.puzzle.clues, game.sheet, game.noting, row, pose)

  if not game.seen_poses.has(pose) {
    <span class="count unseen" role="img" aria-label="Not read yet">"?"</span>
  } else if @badge.flashing is some(flashing) {
    <span
      class="count {@badge.standing.name}"
      class.present={pose == game.pose}
      style.--row={color_of(@badge.row.direction)}
    >
      "{flashing}"
    </span>
  } else {
    <span class="count unseen" role="img" aria-label="Hidden">"·"</span>
  }
}

view HeldTilts(row: Size) {
  <span class="held">
    for tilt in tilts_revealed(game.puzzle.clues, row, game.seen_poses) {
      <b style.--hue={plumage_of(game.bird.species).hue_of(tilt)}>"{tilt}"</b>
    }
  </span>
}
