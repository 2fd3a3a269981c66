// The page's address names the open bird, so that it can be sent to a friend.
import router
import ./rules/species { Bird, BirdNumber, Species }
import ./saved

var linked_bird = bird_in_address()

// The bird that this visit begins with.
pub live starting_bird = @linked_bird
  else saved.journal.last_opened
  else Bird { species: :bee, number: 1 }

// This lasts until the player's first move.
pub var has_bad_link =
  @linked_bird is none and ["bird", "no"].any(name => router.query(name) is not none)

fn bird_in_address() -> Bird? {
  species = try Species.from_name(try router.query("bird"))
  number = try (try router.query("no")).to_int()
  Bird { species, number: try BirdNumber.of(number) }
}

pub fn show(bird: Bird) { router.replace("?bird={bird.species.name}&no={bird.number}") }

pub fn forget_bad_link() { @has_bad_link = false }
