// The button that names the present bird, and the dialog in which to choose another.
import icons { Icon }
import widgets/dialog
import ./game
import ./rules/species { Bird, Species, feather_count }
import ./saved
import ./scene/plumage { swatch_of }
import ./scrolling { scroll_to_top }
import ./starting_over
import ./zero_switch

pub view Picker() {
  var is_open = false

  fn choose(bird: Bird) {
    game.open(bird)
    scroll_to_top()
    @is_open = false
  }

  <button
    class="bird-name"
    aria-label="Choose a bird"
    aria-haspopup="dialog"
    on.click={@is_open = true}
  >
    <Swatch species={game.bird.species}/>
    <span class="name">"{game.bird.species.title} " <small>"no. {game.bird.number}"</small></span>
    <Icon name={icons.chevron_down}/>
  </button>
  if @is_open {
    <dialog.Dialog aria-label="Choose a bird" on.close={@is_open = false}>
      <h2>"Choose a bird"</h2>
      <ZeroSwitch/>
      <div class="choices">
        for species in Species.all { <Choice species={species} on.pick={choose(value)}/> }
      </div>
      <UnderWay on.pick={choose(value)}/>
      <footer>
        <button
          class="ghost"
          disabled={game.sheet.is_blank()}
          on.click={
            starting_over.ask()
            @is_open = false
          }
        >
          "Start this one over"
        </button>
        <button on.click={@is_open = false}>"Close"</button>
      </footer>
    </dialog.Dialog>
  }
}

// Choosing the species that's being worked on doesn't leave that bird for another.
fn bird_offered(species: Species) -> Bird {
  is_under_way = species == game.bird.species and not game.is_finished
  if is_under_way { game.bird } else { saved.journal.first_unfinished(species) }
}

view Choice(species: Species, on.pick: Bird) {
  live bird = bird_offered(species)
  live finished = saved.journal.finished_count(species)

  <button
    class="plain choice"
    autofocus={species == Species.all[0]}
    aria-label={species.title}
    aria-current={if species == game.bird.species { "true" }}
    on.click={on.pick(@bird)}
  >
    <Swatch species={species}/>
    <span class="name">
      {species.title}
      <small>"{species.difficulty} · {feather_count(species)} feathers · no. {@bird.number}"</small>
    </span>
    if @finished > 0 { <span class="badge success">"{@finished} finished"</span> }
  </button>
}

view ZeroSwitch() {
  <label class="zeros">
    <input
      type="checkbox"
      role="switch"
      aria-label="Hide the zeros"
      aria-describedby="needed-zeros"
      checked={zero_switch.is_on}
      on.change={zero_switch.set(checked)}
    />
    "Hide the zeros"
    <small id="needed-zeros">"A zero stays if the bird needs it."</small>
  </label>
}

// The unfinished work that no species' button leads to, such as that on a friend's bird.
view UnderWay(on.pick: Bird) {
  live offered = Species.all.map(bird_offered)
  live others = saved.journal.under_way().filter(entry => not @offered.has(entry.bird))

  if @others.is_empty() { return }
  <h3>"Also under way"</h3>
  <div class="choices">
    for place, entry in @others key place {
      <button class="plain choice" on.click={on.pick(entry.bird)}>
        <Swatch species={entry.bird.species}/>
        <span class="name">
          {entry.bird.species.title}
          <small>
            "{entry.sheet.set_count()} of {entry.sheet.marks.size} feathers set · no. {entry.bird.number}"
          </small>
        </span>
      </button>
    }
  </div>
}

view Swatch(species: Species) {
  <span class="swatch" aria-hidden="true">
    for place, hue in swatch_of(species) key place { <i style.--hue={hue}></i> }
  </span>
}
