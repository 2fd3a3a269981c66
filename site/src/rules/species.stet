// The birds to choose from, which are the levels of difficulty.

// `percent_shown` is how many of a throat's counts the setter aims to leave visible.
pub table Species | title: Str                   | percent_shown: Int {
  bee             | "Bee hummingbird"            | 80
  ruby            | "Ruby-throated hummingbird"  | 65
  annas           | "Anna’s hummingbird"         | 55
  costas          | "Costa’s hummingbird"        | 48
  fiery           | "Fiery-throated hummingbird" | 42
}

// The number of feathers in each tier of the throat, from the top.
pub table tiers_of(species: Species) -> List<u8> {
  :bee    => [2, 3, 2]
  :ruby   => [3, 4, 3, 2]
  :annas  => [3, 4, 5, 4, 3]
  :costas => [4, 5, 6, 5, 4, 3]
  :fiery  => [4, 5, 6, 7, 6, 5, 4]
}

pub type BirdNumber = Int where it >= 1

// Each species has as many birds as anyone wants, and the same one always has the same puzzle.
pub data Bird { species: Species, number: BirdNumber }
