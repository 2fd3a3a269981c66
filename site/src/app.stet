import ./controls { HintCard, Progress, TiltPad }
import ./game
import ./help { Help }
import ./keys
import ./notebook { Notebook }
import ./picker { Picker }
import ./stage { Stage }

task name_the_bird { game.open(game.bird) }

view Page() {
  <main class="dark" on.keydown={keys.press(event)}>
    <header>
      <h1>"Feathers That Catch the Light"</h1>
      <Help/>
    </header>
    <Stage/>
    <aside>
      <Picker/>
      if game.is_finished {
        <h2>"Every feather is in its place"</h2>
      } else {
        <TiltPad/>
        if game.hint is some(hint) { <HintCard hint={hint}/> }
        <Progress/>
        <Notebook/>
      }
    </aside>
  </main>
}
