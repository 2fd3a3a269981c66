// Saved sheets and shared links name a bird by its number, so a bird has to keep its puzzle. If a
// test here fails, the change would spoil them.
import codec
import sha256 { sha256 }
import ./clues { Clues }
import ./puzzle { Puzzle }
import ./setter { set_puzzle }
import ./species { Bird, Species }
import ./tilt { all_poses }

// The first bird of each species, with a word for each tier.
table first_answer_of(species: Species) -> Str {
  :bee    => "42 531 42"
  :ruby   => "554 4344 322 11"
  :annas  => "134 1122 33334 4455 344"
  :costas => "1224 11245 122445 34355 5444 334"
  :fiery  => "3223 54231 442231 5532122 544313 55432 4433"
}

// Its counts have a word for each pose, with each row's count in order, or a dot if that's hidden.
pub table first_counts_of(species: Species) -> Str {
  :bee    => ".1101.2.1 .2102.202 212131113 12..20022 11..10021"
  :ruby   => ".02......1.2 013..2...1.3 143.12.22.22 34102321222. 33.021212.1."
  :annas  => "1.0...1..0.1..2 .44.133320.3.23 22.231.532.3.32 .0.431..3.2.333 ...42...2...1.."
  :costas => "..3..0...0......23 ..3..234321..12.3. 3.4.3.034632.34..4 12.54.0....433.... 12..4.0....433.1.."
  :fiery  => "..........2..2..6.... ..4.....144...4.6.... ..5.4..2356..4254135. ...35444...4..1304565 0..23.2.....0..0.4.41"
}

fn answer_text(puzzle: Puzzle) -> Text {
  spots = puzzle.clues.patch.spots
  var text = ""
  for feather, tilt in puzzle.answer {
    if feather > 0 and spots[feather].tier != spots[feather - 1].tier { text.add(" ") }
    text.add("{tilt}")
  }

  text
}

fn counts_text(clues: Clues) -> Text {
  words = all_poses.map(pose => {
    var word = ""
    for row in 0..clues.patch.rows.size {
      word.add(if clues.count_at(row, pose) is some(count) { "{count.flashing}" } else { "." })
    }

    word
  })

  words.join(" ")
}

test "the first bird of each species keeps its shape, its answer and its visible counts" {
  species = each(Species.all)
  puzzle = set_puzzle(Bird { species, number: 1 })
  expect answer_text(puzzle) == first_answer_of(species)
  expect counts_text(puzzle.clues) == first_counts_of(species)
}

// A hash of the puzzles of birds 2 to 10, and of some whose numbers need more and more bits.
fn fingerprint(species: Species) -> Text {
  small: List<Int> = [2, 3, 4, 5, 6, 7, 8, 9, 10]
  texts = (small + [812, 2027, 1 << 32, (1 << 53) + 1, Int.max_value()]).map(number => {
    puzzle = set_puzzle(Bird { species, number })
    "{answer_text(puzzle)} {counts_text(puzzle.clues)}"
  })

  codec.hex(sha256(texts.join("\n"))[..8])
}

test fingerprint {
  :bee    => "8428b96b278ef898"
  :ruby   => "de3b7176274ea0fb"
  :annas  => "f6e04fa931d0b172"
  :costas => "0e6d2bbed62ceedf"
  :fiery  => "88f65be7320a82a4"
}
