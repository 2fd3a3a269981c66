// Takes a returning player past the welcome, and back to their bird.
import ./address
import ./game
import ./saved

task arrive {
  resume()
  saved.expect_recovery()
}

// After a crash, the page may have opened with older work, or none.
task recover {
  run while saved.has_recovered

  resume()
}

fn resume() {
  if not saved.journal.is_empty() { game.open(address.starting_bird) }
}
