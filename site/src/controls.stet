// The buttons that set the selected feather, and the line that says how the throat is going.
import icons { Icon }
import ./game
import ./paint/overlay { color_of }
import ./rules/hint { Hint }
import ./rules/tilt { Tilt, all_tilts, flashes }
import ./scene/plumage { plumage_of }
import ./words

pub view Progress() {
  live warning = words.warning(game.warnings.broken_poses, game.warnings.clashes.size)

  <div class="progress">
    <progress
      aria-label="Feathers set"
      max={game.sheet.marks.size}
      value={game.sheet.set_count()}
    ></progress>
    <p role="status" class.danger={@warning is not none}>
      {@warning else "{game.sheet.set_count()} of {game.sheet.marks.size} feathers set"}
    </p>
  </div>
}

pub view TiltPad() {
  <section class="pad" class.has-row={game.picked_row is not none}>
    <h2>
      if game.is_noting { "Note the tilts that it might have" } else { "Tilt the outlined feather" }
    </h2>
    <p id="selection" class="sr-only" role="status">
      {words.description(
        game.puzzle.clues.patch,
        game.selected,
        game.sheet.marks[game.selected],
        game.pose,
      )}
    </p>
    <div class="tilts" class.noting={game.is_noting}>
      for tilt in all_tilts { <TiltButton tilt={tilt}/> }
    </div>
    <Verdicts/>
    <div class="tools">
      <button class="ghost" aria-pressed={game.is_noting} on.click={game.toggle_noting()}>
        <Icon name={icons.pencil}/>
        "Notes"
      </button>
      <button class="ghost" on.click={game.erase()}><Icon name={icons.eraser}/>"Erase"</button>
      <button class="ghost" disabled={not game.can_undo} on.click={game.retrace(:back)}>
        <Icon name={icons.undo_2}/>"Undo"
      </button>
      <button class="ghost" disabled={not game.can_redo} on.click={game.retrace(:forward)}>
        <Icon name={icons.redo_2}/>"Redo"
      </button>
      <button class="ghost" on.click={game.show_hint()}>
        <Icon name={icons.lightbulb}/>"Hint"
      </button>
    </div>
  </section>
}

view Verdicts() {
  live direction = game.picked_row.map(row => game.puzzle.clues.patch.rows[row].direction)

  <div class="verdicts">
    <p class="sr-only" role="status">
      if @direction is some(direction) { "The {direction.name} row is picked." }
    </p>
    <button class="flashes" disabled={not game.can_mark} on.click={game.mark_as(:flashes)}>
      "Flashes"
    </button>
    <button class="black" disabled={not game.can_mark} on.click={game.mark_as(:black)}>
      "Black"
    </button>
    <p class="tally" role="status" style.color={@direction.map(color_of)}>
      if game.picked_row is some(row) {
        visible = game.puzzle.clues.count_at(row, game.pose)
        if visible is some(count) { "Count {count.flashing}: " } else { "Count hidden: " }
        <span>"{game.tally.flashing} flashing, {game.tally.undecided} undecided"</span>
      }
    </p>
  </div>
}

// The feather on a button flashes by the same rule as those on the bird.
view TiltButton(tilt: Tilt) {
  live mark = game.sheet.marks[game.selected]
  live is_chosen = if game.is_noting {
    @mark.tilt is none and @mark.notes.has(tilt)
  } else {
    @mark.tilt == tilt
  }

  live hue = plumage_of(game.bird.species).hue_of(tilt)

  <button
    class="plain"
    class.flashing={flashes(tilt, game.pose)}
    style.--hue={@hue}
    aria-label="Tilt {tilt}"
    aria-pressed={@is_chosen}
    on.click={game.choose(tilt)}
  >
    <span class="vane" style.rotate="{(3 - tilt) * 14}deg"></span>
    <b>"{tilt}"</b>
  </button>
}

pub view HintCard(hint: Hint) {
  <section id="hint" class="hint" aria-label="The next step">
    <p id="explanation">{words.explanation(hint, game.sheet)}</p>
    <div class="row">
      <button
        class="primary small"
        autofocus
        aria-describedby="explanation"
        on.click={game.apply_hint()}
      >
        if hint is :mistake(_) { "Erase it" } else { "Mark it" }
      </button>
      <button class="ghost small" on.click={game.dismiss_hint()}>"Leave it to me"</button>
    </div>
  </section>
}
