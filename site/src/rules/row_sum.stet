// Reasoning about one row. A count and a turn both say that its feathers add up to some total.
import ./clues { Count }
import ./patch { Feather }
import ./tilt { Pose, Tilt, flashes }
import ./tilt_set { TiltSet }

// The sum that a count or a turn fixes. A feather adds one if it flashes in `pose`, and takes
// one away if it flashed in `earlier`.
pub data RowSum { pose: Pose, earlier: Pose?, total: Int }

type Share = Int where -1 <= it <= 1

// A feather has been left with fewer tilts than it had.
pub data Finding { feather: Feather, left: TiltSet }

// `options` has the tilts that are still possible for each feather.
pub spec fn allows(options: [TiltSet], tilts: [Tilt]) -> Bool {
  options.size == tilts.size and every feather, tilt in tilts { options[feather].has(tilt) }
}

// Each feather has only tilts in `narrow` that it has in `wide` too.
pub spec fn are_within(narrow: [TiltSet], wide: [TiltSet]) -> Bool {
  narrow.size == wide.size and every feather, tilts in narrow { tilts.is_within(wide[feather]) }
}

pub fn RowSum.of_count(count: Count) -> RowSum {
  RowSum { pose: count.pose, earlier: none, total: count.flashing }
}

pub fn RowSum.of_turn(from: Count, to: Count) -> RowSum {
  RowSum { pose: to.pose, earlier: from.pose, total: to.flashing - from.flashing }
}

pub fn RowSum.share(self, tilt: Tilt) -> Share {
  flashed = @earlier is some(earlier) and flashes(tilt, earlier)
  (if flashes(tilt, @pose) { 1 } else { 0 }) - (if flashed { 1 } else { 0 })
}

// The least and the most that a feather with one of these tilts can add.
fn RowSum.least(self, tilts: TiltSet) -> Share {
  claim every tilt: Tilt {
    if tilts.has(tilt) { result <= @share(tilt) }
  }

  claim result == 1 or any tilt: Tilt { tilts.has(tilt) and result == @share(tilt) }

  if tilts.any(tilt => @share(tilt) == -1) { return -1 }
  if tilts.any(tilt => @share(tilt) == 0) { 0 } else { 1 }
}

fn RowSum.most(self, tilts: TiltSet) -> Share {
  claim every tilt: Tilt {
    if tilts.has(tilt) { result >= @share(tilt) }
  }

  claim result == -1 or any tilt: Tilt { tilts.has(tilt) and result == @share(tilt) }

  if tilts.any(tilt => @share(tilt) == 1) { return 1 }
  if tilts.any(tilt => @share(tilt) == 0) { 0 } else { -1 }
}

pub spec fn RowSum.is_met(self, row: [Feather], tilts: [Tilt]) -> Bool {
  @total == row.sum(feather => if tilts.get(feather) is some(tilt) { @share(tilt) } else { 0 })
}

// With this tilt on this feather, the row would pass the total, or couldn't reach it.
pub spec fn RowSum.rules_out(
  self,
  row: [Feather],
  options: [TiltSet],
  feather: Feather,
  tilt: Tilt,
) -> Bool {
  place = row.find(feather) else return false
  rest = row.without(place)
  @share(tilt) + @least_of(rest, options) > @total
    or @share(tilt) + @most_of(rest, options) < @total
}

spec fn RowSum.least_of(self, feathers: [Feather], options: [TiltSet]) -> Int {
  feathers.sum(feather => if options.get(feather) is some(tilts) { @least(tilts) } else { 0 })
}

spec fn RowSum.most_of(self, feathers: [Feather], options: [TiltSet]) -> Int {
  feathers.sum(feather => if options.get(feather) is some(tilts) { @most(tilts) } else { 0 })
}

// Knowing more about a row never brings back a tilt that it ruled out.
pub proof fn RowSum.rules_out_more(
  self,
  row: [Feather],
  narrow: [TiltSet],
  wide: [TiltSet],
  feather: Feather,
  tilt: Tilt,
) {
  require are_within(narrow, wide) and @rules_out(row, wide, feather, tilt)
  claim @rules_out(row, narrow, feather, tilt)

  // No feather can add less than it could, or more.
  prove every other, tilts in narrow { @least(tilts) >= @least(wide[other]) }
  prove every other, tilts in narrow { @most(tilts) <= @most(wide[other]) }

  // So the range that the rest of the row can add up to only shrinks.
  if row.find(feather) is some(place) {
    prove @least_of(row.without(place), narrow) >= @least_of(row.without(place), wide)
    prove @most_of(row.without(place), narrow) <= @most_of(row.without(place), wide)
  }
}

pub fn RowSum.findings(self, row: [Feather], options: [TiltSet]) -> List<Finding> {
  proved require every feather in row { feather < options.size }
  claim every found in result { found.feather < options.size }
  claim every tilts: List<Tilt> {
    if allows(options, tilts) and @is_met(row, tilts) {
      every found in result { found.left.has(tilts[found.feather]) }
    }
  }

  claim every found in result { found.left != options[found.feather] }
  claim every found in result {
    every tilt: Tilt {
      found.left.has(tilt)
        == (options[found.feather].has(tilt) and not @rules_out(row, options, found.feather, tilt))
    }
  }

  claim every feather, tilts in options {
    every tilt: Tilt {
      if tilts.has(tilt) and @rules_out(row, options, feather, tilt) {
        any found in result { found.feather == feather }
      }
    }
  }

  room_above = @total - row.sum(feather => @least(options[feather]))
  room_below = row.sum(feather => @most(options[feather])) - @total
  var found = List<Finding>()
  for done, feather in row {
    invariant every earlier in row[..done] {
      every tilt: Tilt {
        if options[earlier].has(tilt) and @rules_out(row, options, earlier, tilt) {
          any it in found { it.feather == earlier }
        }
      }
    }

    highest = @least(options[feather]) + room_above
    lowest = @most(options[feather]) - room_below
    left = options[feather].filter(tilt => lowest <= @share(tilt) <= highest)
    prove every tilt: Tilt {
      (lowest <= @share(tilt) <= highest) != @rules_out(row, options, feather, tilt)
    }

    if left != options[feather] { found.push(Finding { feather, left }) }
  }

  found
}
