// The birds to choose from, which are the levels of difficulty.
import json { Json }

// `percent_shown` is how many of a throat's counts the setter aims to leave visible.
pub table Species | title: Str                   | difficulty: Str | percent_shown: Int {
  bee             | "Bee hummingbird"            | "First steps"   | 80
  ruby            | "Ruby-throated hummingbird"  | "Easy"          | 65
  annas           | "Anna’s hummingbird"         | "Medium"        | 55
  costas          | "Costa’s hummingbird"        | "Hard"          | 48
  fiery           | "Fiery-throated hummingbird" | "Fiendish"      | 42
}

pub Species is Json

// The number of feathers in each tier of the throat, from the top.
pub table tiers_of(species: Species) -> List<u8> {
  :bee    => [2, 3, 2]
  :ruby   => [3, 4, 3, 2]
  :annas  => [3, 4, 5, 4, 3]
  :costas => [4, 5, 6, 5, 4, 3]
  :fiery  => [4, 5, 6, 7, 6, 5, 4]
}

pub fn feather_count(species: Species) -> Size { tiers_of(species).sum(width => Int(width)) }

pub type BirdNumber = Int where it >= 1

// Each species has as many birds as anyone wants, and the same one always has the same puzzle.
pub data Bird is Json { species: Species, number: BirdNumber }
