import ./rules/setter { set_puzzle }
import ./rules/sheet { Sheet }
import ./rules/species { Bird }
import ./rules/tilt { Pose, facing_forward }
import ./scene/layout { Layout }
import ./scene/scene { Scene }
import ./stage { Stage }

var bird = Bird { species: :annas, number: 1 }
var pose: Pose = facing_forward

live puzzle = set_puzzle(@bird)

live scene = Scene {
  species: @bird.species,
  layout: Layout.of(@puzzle.clues.patch),
  sheet: Sheet.filled_with(@puzzle.answer),
  pose: @pose,
  is_on_show: true,
}

view Page() {
  <main><Stage scene={@scene} on.turn={@pose = value}/></main>
}
