// A puzzle in which the player sets the tilt of every feather on a hummingbird's throat. `arrival`
// is imported just for its tasks.
import site
import widgets/dialog
import widgets/toasts
import ./address
import ./arrival
import ./controls { HintCard, Progress, TiltPad }
import ./game
import ./help { Help }
import ./keys
import ./notebook { Notebook }
import ./picker { Picker }
import ./saved
import ./scrolling { scroll_to_top }
import ./showing { Finished, Welcome }
import ./stage { Stage }

const config = site.Config { base: "./" }

// A bird is started over only once the player has agreed.
claim before game.start_over(_) { dialog.confirm returned true }

view Page() {
  <main class="dark" on.keydown={keys.press(event)}>
    <header>
      <h1>"Feathers That Catch the Light"</h1>
      <Help/>
    </header>
    <Stage/>
    <aside>
      if game.is_welcoming {
        <Welcome/>
      } else {
        <Picker/>
        if game.is_finished { <Finished/> } else { <Playing/> }
      }
    </aside>
    <dialog.ConfirmDialog/>
    <toasts.ToastList/>
    if saved.journal.has_lost_work { <Notice text="Some of your saved work couldn’t be read."/> }
    if address.has_bad_link { <Notice text="That link doesn’t name a bird."/> }
  </main>
}

// A toast that stays until it's dismissed or is no longer drawn. Only one that has a button can be
// taken back like that.
view Notice(text: Str) {
  task show {
    _ = await toasts.show_with_button(text, "OK", kind: :warning, duration: 0s)
  }
}

view Playing() {
  // A hint begins and ends with the throat in view. One that's too long for its place pushes just
  // the title and the flowers off the screen.
  task show_throat {
    restart on game.hint

    scroll_to_top()
    if game.hint is not none { Window.scroll_into_view("hint") }
  }

  <TiltPad/>
  if game.hint is some(hint) { <HintCard hint={hint}/> }
  <Progress/>
  <Notebook/>
}
