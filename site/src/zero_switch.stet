// The switch that hides the zeros, which is one setting for every bird and tab.
import storage

// How often it has been turned during this visit, here or in another tab.
pub var turns = 0

// This is apart from the journal, so that saving it can't overwrite another tab's move.
live slot =
  storage.slot("feathers-hides-zeros", false, area: :unsent, on.outside_change: @turns += 1)

pub live is_on = @slot.value

pub fn set(hides_zeros: Bool) {
  @slot.set(hides_zeros)
  @turns += 1
}

// A tab that's frozen doesn't hear of another's save.
pub fn read_again() { @slot.read_again() }
