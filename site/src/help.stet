// The rules, as the player reads them.
import icons { Icon }
import widgets/dialog
import widgets/shortcuts
import ./keys
import ./rules/species { Species }
import ./rules/tilt { Pose, all_tilts, flashes }
import ./scene/plumage { plumage_of }

pub view Help() {
  var is_open = false

  <button class="ghost icon" aria-label="How to play" on.click={@is_open = true}>
    <Icon name={icons.circle_question_mark}/>
  </button>
  if @is_open {
    <dialog.Dialog aria-label="The rules" on.close={@is_open = false}>
      <article class="help">
        <h2 tabindex="-1" autofocus>"How to play"</h2>
        <Rules/>
        <h3>"Compare neighboring poses"</h3>
        <p>
          "Turning from pose 2 to pose 3 lights tilt 4 and darkens tilt 1. So if a row’s count goes up, it "
          "must hold a 4, and if it goes down, it must hold a 1."
        </p>
        <div class="example"><Lineup pose={2}/><Lineup pose={3}/></div>
        <h3>"Reading the bird"</h3>
        <p>
          "Click a flower, or drag sideways, to turn the head. Each count points along its row. It goes dark "
          "when it’s met, and red when it can’t be. A small blank one is hidden in this pose, but those that "
          "show always force every feather, so you never have to guess."
        </p>
        <h3>"Mark what flashes"</h3>
        <p>
          "A feather’s options are its tilt, or else its notes, or else all five. "
          <b>"Flashes"</b>
          " (F) keeps just those that flash in this pose, and "
          <b>"Black"</b>
          " (B) just those that don’t. They become its notes, or its tilt if only one is left. A noted feather "
          "glints silver if all of its notes flash, and is dimmed to blue if none does. Otherwise it’s "
          "undecided, and only then do these buttons change it."
        </p>
        <h3>"A row at a time"</h3>
        <p>
          "Pick a count, even a hidden one, to pick its row, or press R to step through the outlined feather’s "
          "rows. Flashes and Black then mark every undecided feather in that row, which is tallied beside "
          "them. Pick a feather, or press Escape, to drop the row."
        </p>
        <p>
          "Counts and warnings go by your notes as well as your tilts. While Notes is on, the outlined "
          "feather’s notes get no warning, since you may not have finished them."
        </p>
        <h3>"Hide the zeros"</h3>
        <p>
          "A count of 0 is a free move. To do without those, turn on "
          <b>"Hide the zeros"</b>
          " in the list of birds, and they look like any other hidden count. A zero stays only if the bird "
          "needs it, so you still never have to guess. You can switch at any time, and your work is kept."
        </p>
        <details><summary>"Keys"</summary><shortcuts.Sheet commands={keys.commands}/></details>
      </article>
      <footer><button on.click={@is_open = false}>"Close"</button></footer>
    </dialog.Dialog>
  }
}

pub view Rules() {
  <ol class="rules">
    <li>
      "Every feather has a "
      <b>"tilt"</b>
      " from 1 to 5, and the head has five "
      <b>"poses"</b>
      ", one for each flower."
    </li>
    <li>
      "A feather "
      <b>"flashes"</b>
      " when the pose matches its tilt or is one step away. Otherwise it’s black. Steps never wrap round from 5 to 1."
    </li>
    <li>
      "Each " <b>"count"</b> " says how many feathers flash along its row, in the present pose."
    </li>
    <li>"Feathers that " <b>"touch"</b> " differ by at most two steps."</li>
  </ol>
}

// One feather of each tilt, as it looks in this pose.
pub view Lineup(pose: Pose, species: Species = :fiery) {
  <p class="lineup">
    <span>"Pose {pose}"</span>
    for tilt in all_tilts {
      <b
        class.flashing={flashes(tilt, pose)}
        style.--hue={plumage_of(species).hue_of(tilt)}
        role="img"
        aria-label="Tilt {tilt} {if flashes(tilt, pose) { "flashes" } else { "is black" }}"
      >
        "{tilt}"
      </b>
    }
  </p>
}
