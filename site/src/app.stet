import ./controls { Progress, TiltPad }
import ./game
import ./notebook { Notebook }
import ./stage { Stage }

view Page() {
  <main class="dark">
    <header>
      <h1>"Feathers That Catch the Light"</h1>
    </header>
    <Stage/>
    <aside>
      if game.is_finished {
        <h2>"Every feather is in its place"</h2>
      } else {
        <TiltPad/>
        <Progress/>
        <Notebook/>
      }
    </aside>
  </main>
}
