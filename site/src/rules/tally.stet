// Reasoning about one row. A count and a turn both say that its feathers add up to some total.
import ./clues { Count }
import ./patch { Feather }
import ./tilt { Pose, Tilt, flashes }
import ./tilt_set { TiltSet }

// A feather adds one if it flashes in `pose`, and takes one away if it flashed in `earlier`.
pub data Tally { pose: Pose, earlier: Pose?, total: Int }

type Share = Int where -1 <= it <= 1

// A feather has been left with fewer tilts than it had.
pub data Finding { feather: Feather, left: TiltSet }

// `options` has the tilts that are still possible for each feather.
pub spec fn allows(options: [TiltSet], tilts: [Tilt]) -> Bool {
  options.size == tilts.size and every feather, tilt in tilts { options[feather].has(tilt) }
}

pub fn Tally.of_count(count: Count) -> Tally {
  Tally { pose: count.pose, earlier: none, total: count.flashing }
}

pub fn Tally.of_turn(from: Count, to: Count) -> Tally {
  Tally { pose: to.pose, earlier: from.pose, total: to.flashing - from.flashing }
}

pub fn Tally.share(self, tilt: Tilt) -> Share {
  flashed = @earlier is some(earlier) and flashes(tilt, earlier)
  (if flashes(tilt, @pose) { 1 } else { 0 }) - (if flashed { 1 } else { 0 })
}

// The least and the most that a feather with one of these tilts can add.
fn Tally.least(self, tilts: TiltSet) -> Share {
  claim every tilt: Tilt {
    if tilts.has(tilt) { result <= @share(tilt) }
  }

  if tilts.any(tilt => @share(tilt) == -1) { return -1 }
  if tilts.any(tilt => @share(tilt) == 0) { 0 } else { 1 }
}

fn Tally.most(self, tilts: TiltSet) -> Share {
  claim every tilt: Tilt {
    if tilts.has(tilt) { result >= @share(tilt) }
  }

  if tilts.any(tilt => @share(tilt) == 1) { return 1 }
  if tilts.any(tilt => @share(tilt) == 0) { 0 } else { -1 }
}

pub spec fn Tally.is_met(self, row: [Feather], tilts: [Tilt]) -> Bool {
  @total == row.sum(feather => if tilts.get(feather) is some(tilt) { @share(tilt) } else { 0 })
}

// Rules out each tilt with which the row would pass the total, or couldn't reach it.
pub fn Tally.findings(self, row: [Feather], options: [TiltSet]) -> List<Finding> {
  proved require every feather in row { feather < options.size }
  claim every found in result { found.feather < options.size }
  claim every tilts: List<Tilt> {
    if allows(options, tilts) and @is_met(row, tilts) {
      every found in result { found.left.has(tilts[found.feather]) }
    }
  }

  room_above = @total - row.sum(feather => @least(options[feather]))
  room_below = row.sum(feather => @most(options[feather])) - @total
  var found = List<Finding>()
  for feather in row {
    highest = @least(options[feather]) + room_above
    lowest = @most(options[feather]) - room_below
    left = options[feather].filter(tilt => lowest <= @share(tilt) <= highest)
    if left != options[feather] { found.push(Finding { feather, left }) }
  }

  found
}
