// Single steps of reasoning, of the kinds that a person would use. The setter and the hints both
// take their steps from here, and no step ever rules out a tilt that's part of a solution.
import ./clues { Clues, Count, solves }
import ./patch { Feather }
import ./row_sum { Finding, RowSum, allows, are_within }
import ./tilt { Tilt, may_touch }
import ./tilt_set { TiltSet }

// Something that's true of every solution. A turn is two of a row's counts, in neighboring poses.
pub type Fact =
  | touch(feather: Feather, neighbor: Feather)
  | count(Count)
  | turn(from: Count, to: Count)

pub spec fn follows(fact: Fact, clues: Clues) -> Bool {
  match fact {
    :touch(feather, neighbor) => clues.patch.are_touching(feather, neighbor)
    :count(count) => clues.counts.has(count)
    :turn(from, to) => clues.counts.has(from)
      and clues.counts.has(to)
      and to.row == from.row
      and to.pose == from.pose + 1
  }
}

// One step, from this fact and what's known so far, shows that the feather can't have this tilt.
pub spec fn rules_out(
  fact: Fact,
  clues: Clues,
  options: [TiltSet],
  feather: Feather,
  tilt: Tilt,
) -> Bool {
  match fact {
    :touch(narrowed, neighbor) => feather == narrowed
      and options.get(neighbor) is some(others)
      and every other: Tilt { not others.has(other) or (tilt - other).abs() > 2 }
    :count(count) => clues.patch.rows.get(count.row) is some(row)
      and RowSum.of_count(count).rules_out(row.feathers, options, feather, tilt)
    :turn(from, to) => clues.patch.rows.get(to.row) is some(row)
      and RowSum.of_turn(from, to).rules_out(row.feathers, options, feather, tilt)
  }
}

// This fact rules out nothing more.
pub spec fn is_spent(fact: Fact, clues: Clues, options: [TiltSet]) -> Bool {
  every feather, tilts in options {
    every tilt: Tilt {
      not (tilts.has(tilt) and rules_out(fact, clues, options, feather, tilt))
    }
  }
}

// No step rules out anything more.
pub spec fn is_stuck(clues: Clues, options: [TiltSet]) -> Bool {
  every fact: Fact {
    if follows(fact, clues) { is_spent(fact, clues, options) }
  }
}

// So the order of the steps doesn't matter: one that's put off can still be taken later.
proof fn rules_out_more(
  fact: Fact,
  clues: Clues,
  narrow: [TiltSet],
  wide: [TiltSet],
  feather: Feather,
  tilt: Tilt,
) {
  about are_within(narrow, wide), rules_out(fact, clues, wide, feather, tilt)

  require are_within(narrow, wide) and rules_out(fact, clues, wide, feather, tilt)

  claim rules_out(fact, clues, narrow, feather, tilt)

  match fact {
    :touch(_, _) => {}
    :count(count) => RowSum.of_count(count)
      .rules_out_more(clues.patch.rows[count.row].feathers, narrow, wide, feather, tilt)
    :turn(from, to) => RowSum.of_turn(from, to)
      .rules_out_more(clues.patch.rows[to.row].feathers, narrow, wide, feather, tilt)
  }
}

pub fn facts_of(clues: Clues) -> List<Fact> {
  claim every fact: Fact { result.has(fact) == follows(fact, clues) }

  clues.counts.map(count => Fact.count(count)) + turns_of(clues) + touches_of(clues)
}

fn turns_of(clues: Clues) -> List<Fact> {
  claim every fact: Fact {
    result.has(fact) == (fact is :turn(_, _) and follows(fact, clues))
  }

  clues.counts.flat_map(from => {
    clues.counts
      .filter(to => to.row == from.row and to.pose == from.pose + 1)
      .map(to => Fact.turn(from, to))
  })
}

fn touches_of(clues: Clues) -> List<Fact> {
  claim every fact: Fact {
    result.has(fact) == (fact is :touch(_, _) and follows(fact, clues))
  }

  var facts = List<Fact>()
  for feather in 0..clues.patch.size() {
    invariant every fact: Fact {
      facts.has(fact) == (fact is :touch(done, _) and done < feather and follows(fact, clues))
    }

    facts.append(clues.patch.neighbors(feather).map(neighbor => Fact.touch(feather, neighbor)))
  }

  facts
}

pub fn findings(fact: Fact, clues: Clues, options: [TiltSet]) -> List<Finding> {
  proved require follows(fact, clues)
  require options.size == clues.patch.size()
  claim every found in result { found.feather < options.size }
  claim every tilts: List<Tilt> {
    if solves(tilts, clues) and allows(options, tilts) {
      every found in result { found.left.has(tilts[found.feather]) }
    }
  }

  // It finds all that the fact rules out, and nothing else.
  claim result.is_empty() == is_spent(fact, clues, options)
  claim every found in result { found.left.size() < options[found.feather].size() }
  claim every found in result {
    every tilt: Tilt {
      found.left.has(tilt)
        == (options[found.feather].has(tilt)
          and not rules_out(fact, clues, options, found.feather, tilt))
    }
  }

  // Wherever else the steps might run out, this one has been taken there too.
  claim every end: List<TiltSet> {
    if is_stuck(clues, end) and are_within(end, options) {
      every found in result { end[found.feather].is_within(found.left) }
    }
  }

  match fact {
    :touch(feather, neighbor) => {
      left = options[feather].filter(tilt => options[neighbor].any(other => may_touch(tilt, other)))
      if left == options[feather] { [] } else { [Finding { feather, left }] }
    }
    :count(count) => {
      (row_sum, row) = (RowSum.of_count(count), clues.feathers_in(count))
      prove every tilts: List<Tilt> {
        if solves(tilts, clues) { row_sum.is_met(row, tilts) }
      }

      row_sum.findings(row, options)
    }
    :turn(from, to) => {
      (row_sum, row) = (RowSum.of_turn(from, to), clues.feathers_in(to))
      prove every tilts: List<Tilt> {
        if solves(tilts, clues) { row_sum.is_met(row, tilts) }
      }

      row_sum.findings(row, options)
    }
  }
}
