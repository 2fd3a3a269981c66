// What's beside a bird that's on show: the welcome, and the end of a puzzle.
import browser
import icons { Icon }
import widgets/toasts
import ./game
import ./help { Lineup, Rules }
import ./rules/species { Species }
import ./saved

table lore_of(species: Species) -> Str {
  :bee    => "The world’s smallest bird lives only in Cuba, and weighs about two grams."
  :ruby   => "Each fall, many of these cross the Gulf of Mexico in a single flight."
  :annas  => "The chirp at the bottom of a male’s courtship dive is made by his tail feathers."
  :costas => "In the desert, a courting male flares his throat into a violet star."
  :fiery  => "In the cloud forests of Costa Rica and Panama, it looks plain green until it turns your way."
}

pub view Welcome() {
  <section class="welcome">
    <p class="lead">
      "A hummingbird’s throat is black until the light strikes it just so. Count the flashes as the bird "
      "turns its head, and work out the tilt of every feather."
    </p>
    <Lineup pose={game.pose} species={game.scene.species}/>
    <button class="primary large" on.click={game.open(game.bird)}>"Set your first throat"</button>
    <Rules/>
  </section>
}

pub view Finished() {
  live species = game.bird.species

  <section class="finished">
    <h2 tabindex="-1" autofocus>"Every feather is in its place"</h2>
    <p class="lead">{lore_of(@species)}</p>
    <Lineup pose={game.pose} species={@species}/>
    if Species.all.get(Int(@species) + 1) is some(harder) {
      <button class="primary large" on.click={game.open(saved.journal.first_unfinished(harder))}>
        "Try the {harder.title}"
      </button>
    }
    <button class="large" on.click={game.open(saved.journal.first_unfinished(@species))}>
      "Another like this one"
    </button>
    <button class="ghost" on.click={copy_link()}>
      <Icon name={icons.link}/>"Copy a link to this puzzle"
    </button>
  </section>
}

action copy_link() {
  skip if running

  if await Clipboard.write(window.location.href) {
    toasts.show("Copied. Your friend will start with a blank throat.", kind: :success)
  } else {
    toasts.show("This browser wouldn’t copy it. The page’s address is the link.", kind: :error)
  }
}
