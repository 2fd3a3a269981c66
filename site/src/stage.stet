// The canvas and its caption.
import browser
import ./frames
import ./game
import ./pointer

pub view Stage() {
  <canvas
    role="img"
    aria-label="A hummingbird in pose {game.pose}"
    class.pointing={pointer.is_over_target and not game.scene.is_on_show}
    on.mount={
      pointer.watch_fingers(element)
      await frames.animate(element)
    }
    on.pointerdown={pointer.begin_press(event)}
    on.pointermove={pointer.move(event)}
    on.pointerup={pointer.lift(event)}
    on.pointercancel={pointer.end_press()}
    on.contextmenu={pointer.open_menu(event)}
  ></canvas>
  if game.scene.is_on_show {
    <p class="caption on-show">"The head follows your pointer."</p>
  } else if game.seen_poses.size == 1 {
    <p class="caption">"Pick a flower to turn the head."</p>
  }
}
