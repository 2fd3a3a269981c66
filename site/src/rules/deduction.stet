// Single steps of reasoning, of the kinds that a person would use. The setter and the hints both
// take their steps from here, and no step ever rules out a tilt that's part of a solution.
import ./clues { Clues, Count, solves }
import ./patch { Feather }
import ./tally { Finding, Tally, allows }
import ./tilt { Tilt, may_touch }
import ./tilt_set { TiltSet }

// Something that's true of every solution. A turn is two of a row's counts, in neighboring poses.
pub type Fact =
  | touch(feather: Feather, neighbor: Feather)
  | count(Count)
  | turn(from: Count, to: Count)

pub spec fn follows(fact: Fact, clues: Clues) -> Bool {
  match fact {
    :touch(feather, neighbor) => clues.patch.are_touching(feather, neighbor)
    :count(count) => clues.counts.has(count)
    :turn(from, to) => clues.counts.has(from) and clues.counts.has(to) and from.row == to.row
  }
}

pub fn facts_of(clues: Clues) -> List<Fact> {
  claim every fact in result { follows(fact, clues) }

  var facts = List<Fact>()
  for count in clues.counts { facts.push(:count(count)) }
  for from in clues.counts {
    for to in clues.counts {
      if to.row == from.row and to.pose == from.pose + 1 { facts.push(:turn(from, to)) }
    }
  }

  for feather in 0..clues.patch.size() {
    for neighbor in 0..clues.patch.size() {
      if clues.patch.are_touching(feather, neighbor) { facts.push(:touch(feather, neighbor)) }
    }
  }

  facts
}

pub fn findings(fact: Fact, clues: Clues, options: [TiltSet]) -> List<Finding> {
  proved require follows(fact, clues)
  require options.size == clues.patch.size()
  claim every found in result { found.feather < options.size }
  claim every tilts: List<Tilt> {
    if solves(tilts, clues) and allows(options, tilts) {
      every found in result { found.left.has(tilts[found.feather]) }
    }
  }

  match fact {
    :touch(feather, neighbor) => {
      left = options[feather].filter(tilt => options[neighbor].any(other => may_touch(tilt, other)))
      if left == options[feather] { [] } else { [Finding { feather, left }] }
    }
    :count(count) => Tally.of_count(count).findings(clues.feathers_in(count), options)
    :turn(from, to) => Tally.of_turn(from, to).findings(clues.feathers_in(to), options)
  }
}
