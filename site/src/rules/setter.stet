// Makes up puzzles. Nothing here needs a proof, since `Puzzle` refuses any that isn't forced.
import random { Rng }
import ./clues { Clues, Count }
import ./patch { Patch }
import ./puzzle { Puzzle }
import ./species { Bird, tiers_of }
import ./tilt { Tilt, all_tilts, may_touch }

const changes_per_feather = 12

// The middle tilt may touch any other, so it would take over a throat if all were offered equally.
const offered_tilts: List<Tilt> = [1, 1, 1, 2, 2, 3, 4, 4, 5, 5, 5]

pub fn set_puzzle(bird: Bird) -> Puzzle {
  var rng = random.stream(bird.number, Int(bird.species))
  var puzzle = with_all_counts(Patch(tiers_of(bird.species)), edit rng)
  wanted = puzzle.clues.counts.size * bird.species.percent_shown / 100
  for count in hiding_order(puzzle.clues, edit rng) {
    if puzzle.clues.counts.size <= wanted { break }
    if puzzle.hiding(count) is some(harder) { puzzle = harder }
  }

  puzzle
}

// Even all of a throat's counts may leave two answers, so this tries throats until one has just
// one.
fn with_all_counts(patch: Patch, edit rng: Rng) -> Puzzle {
  loop {
    tilts = grow_throat(patch, edit rng)
    if not is_varied(tilts) { continue }
    if Puzzle.of(Clues.showing_all(patch, tilts), tilts) is some(puzzle) { return puzzle }
  }
}

// Starts with every feather upright, and makes random changes that its neighbors allow.
fn grow_throat(patch: Patch, edit rng: Rng) -> List<Tilt> {
  var tilts: List<Tilt> = List.filled(patch.size(), 3)
  for _ in 0..patch.size() * changes_per_feather {
    feather = rng.below(patch.size())
    tilt = offered_tilts[rng.below(offered_tilts.size)]
    if patch.neighbors(feather).all(other => may_touch(tilt, tilts[other])) {
      tilts[feather] = tilt
    }
  }

  tilts
}

// A throat shimmers best if each tilt has over a tenth of it.
fn is_varied(tilts: [Tilt]) -> Bool {
  all_tilts.all(tilt => tilts.count(other => other == tilt) * 10 > tilts.size)
}

// Each row favors two neighboring poses, whose counts tend to go last, so that even a hard puzzle
// has some to compare.
fn hiding_order(clues: Clues, edit rng: Rng) -> List<Count> {
  var favorites = List<F64>()
  for _ in clues.patch.rows { favorites.push(1.5 + F64(rng.below(4))) }

  var ranked = List<(F64, Count)>()
  for count in clues.counts {
    distance = (F64(count.pose) - favorites[count.row]).abs()
    ranked.push((distance + 2.0 * rng.float(), count))
  }

  ranked.sorted_by(((rank, _)) => -rank).map(((_, count)) => count)
}
