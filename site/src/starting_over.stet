// The question that comes before a throat is erased.
import widgets/dialog
import ./game
import ./scrolling { scroll_to_top }
import ./words

pub action ask() {
  skip if running

  shown = copy game.sheet
  agrees = await dialog.confirm(
    "Start this bird over?",
    detail: words.at_stake(shown),
    accept: "Start over",
    decline: "Keep my work",
    is_destructive: true,
  )

  if not agrees { return }
  game.start_over(shown)
  scroll_to_top()
}

// The question is about one sheet, which another tab may change while it's open.
task withdraw_question {
  restart on game.bird, game.sheet

  ask.stop()
}
