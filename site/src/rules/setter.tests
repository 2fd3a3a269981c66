import ./species { BirdNumber, Species }
import ./tilt { all_poses }

// Counts the ways to finish `tilts` by trying them all. It shares no reasoning with the setter.
fn count_solutions(clues: Clues, edit tilts: List<Int>) -> Int {
  if tilts.size == clues.patch.size() { return 1 }
  var total = 0
  for tilt in 1..=5 {
    tilts.push(tilt)
    if is_possible_so_far(clues, tilts) { total += count_solutions(clues, edit tilts) }
    _ = tilts.pop()
  }

  total
}

fn is_possible_so_far(clues: Clues, tilts: [Int]) -> Bool {
  newest = tilts.size - 1
  for other in clues.patch.neighbors(newest) {
    if other < newest and (tilts[other] - tilts[newest]).abs() > 2 { return false }
  }

  clues.counts.all(count => {
    row = clues.feathers_in(count)
    lit = row.count(feather => feather <= newest and (tilts[feather] - count.pose).abs() < 2)
    lit <= count.flashing <= lit + row.count(feather => feather > newest)
  })
}

test "a plain search finds exactly one solution" {
  species = each(Species.bee, Species.ruby, Species.annas)
  puzzle = set_puzzle(Bird { species, number: each(1..4) })
  var tilts = List<Int>()
  expect count_solutions(puzzle.clues, edit tilts) == 1
}

test "a zero stays if hiding it would leave more than one solution" {
  (bird, solutions_without) =
    each((Bird { species: :ruby, number: 20 }, 2), (Bird { species: :annas, number: 2 }, 4))

  clues = set_puzzle(bird).hiding_zeros().clues
  [zero] = clues.counts.filter(count => count.flashing == 0) else panic("just one zero stays")
  var tilts = List<Int>()
  expect count_solutions(clues, edit tilts) == 1
  expect count_solutions(clues.without(zero), edit tilts) == solutions_without
}

test "each species has its size, and hides its share of the counts" {
  puzzles = Species.all.map(species => set_puzzle(Bird { species, number: 1 }))
  expect puzzles.map(puzzle => puzzle.answer.size) == [7, 12, 19, 27, 37]
  expect puzzles.map(puzzle => puzzle.clues.patch.rows.size * 5) == [45, 60, 75, 90, 105]
  expect puzzles.map(puzzle => puzzle.clues.counts.size) == [36, 39, 41, 43, 44]
}

test "any bird's throat has all five tilts" (number: BirdNumber) {
  answer = set_puzzle(Bird { species: :bee, number }).answer
  expect all_tilts.all(tilt => answer.has(tilt))
}

test "even on the hardest bird, most rows have neighboring poses to compare" {
  clues = set_puzzle(Bird { species: :fiery, number: each(1..3) }).clues
  pairs = clues.counts.filter(count => {
    count.pose < 5 and clues.count_at(count.row, count.pose + 1) is not none
  })

  expect Set.of(pairs.map(count => count.row)).size * 2 > clues.patch.rows.size
}

test "the largest number that a link can hold has a puzzle too" {
  expect set_puzzle(Bird { species: :fiery, number: Int.max_value() }).answer.size == 37
}
