// The shape of a throat: where its feathers are, which of them touch, and the rows that they form.
import ./shape {
  are_apart, are_in_reading_order, has_row, is_on_throat, is_start, is_whole_line, leads_to,
  lines_that_meet_start_together, starts_reach_all,
}

// Feathers are numbered from 0, in reading order.
pub type Feather = Size

// Feathers overlap like scales, so each tier is shifted by half a feather from the one above.
// `column` counts those halves from the middle of the throat.
pub data Spot { tier: i32, column: i32 }

pub fn Spot.touches(self, other: Spot) -> Bool {
  // A feather touches the next one either way along each of its rows, and no others.
  claim result == any direction: Direction {
    leads_to(self, direction, other) or leads_to(other, direction, self)
  }

  down = (Int(@tier) - other.tier).abs()
  across = (Int(@column) - other.column).abs()
  (down, across) is (0, 2) | (1, 1)
}

// Each feather is in three rows, named for how they look from left to right. The columns give the
// step along a row. The steps are a third of a turn apart, which spreads the rows' starts all round
// the throat.
pub table Direction | tier_step: i32 | column_step: i32 {
  across            | 0              | 2
  rising            | 1              | -1
  falling           | -1             | -1
}

pub fn Spot.stepped(self, direction: Direction, steps: i32) -> Spot {
  Spot {
    tier: @tier + direction.tier_step * steps,
    column: @column + direction.column_step * steps,
  }
}

pub data Row { direction: Direction, feathers: List<Feather> }

pub type Patch { pub readonly spots: List<Spot>, pub readonly rows: List<Row> }
  claim every row in @rows {
    every feather in row.feathers { feather < @spots.size }
  }
  claim are_in_reading_order(@spots)
  claim every row in @rows { is_whole_line(@spots, row) }
  // Each feather is in one row of each direction, and no more.
  claim every feather in 0..@spots.size {
    every direction: Direction { has_row(@rows, feather, direction) }
  }
  claim are_apart(@rows)

// `widths` has the number of feathers in each tier, from the top. Each differs from the next by
// one.
pub fn Patch.new(widths: [u8]) -> Patch {
  claim every spot: Spot { result.spots.has(spot) == is_on_throat(widths, spot) }

  spots = spots_of(widths)
  Patch { spots, rows: rows_of(spots) }
}

fn spots_of(widths: [u8]) -> List<Spot> {
  claim every spot: Spot { result.has(spot) == is_on_throat(widths, spot) }
  claim are_in_reading_order(result)

  var spots = List<Spot>()
  for tier, width in widths {
    for place in 0..i32(width) {
      invariant every spot: Spot {
        spots.has(spot)
          == (is_on_throat(widths, spot)
            and (spot.tier < tier or (spot.tier == tier and spot.column < 2 * place - width + 1)))
      }

      spots.push(Spot { tier: i32(tier), column: 2 * place - i32(width) + 1 })
    }
  }

  spots
}

fn rows_of(spots: [Spot]) -> List<Row> {
  proved require are_in_reading_order(spots)
  claim every row in result { is_whole_line(spots, row) }
  claim every feather in 0..spots.size {
    every direction: Direction { has_row(result, feather, direction) }
  }

  claim are_apart(result)

  var rows = List<Row>()
  for done, direction in Direction.all {
    invariant every row in rows { Int(row.direction) < done }
    invariant every feather in 0..spots.size {
      every earlier: Direction {
        if Int(earlier) < done { has_row(rows, feather, earlier) }
      }
    }

    rows.append(rows_along(spots, direction))
  }

  rows
}

fn rows_along(spots: [Spot], direction: Direction) -> List<Row> {
  proved require are_in_reading_order(spots)
  claim every row in result { row.direction == direction and is_whole_line(spots, row) }
  claim every feather in 0..spots.size { has_row(result, feather, direction) }
  claim are_apart(result)

  var rows = List<Row>()
  for done, spot in spots {
    invariant every row in rows {
      row.direction == direction and is_whole_line(spots, row) and row.feathers[0] < done
    }

    // Each start has its row, and the lemma below goes on from those to the other feathers.
    invariant every feather in 0..done {
      if is_start(spots, spots[feather], direction) { has_row(rows, feather, direction) }
    }

    if spots.has(spot.stepped(direction, -1)) { continue }
    row = row_from(spots, spot, direction)
    prove every other in rows {
      every feather in other.feathers { not row.feathers.has(feather) }
    } by {
      lines_that_meet_start_together(spots, other, row, feather)
    }

    rows.push(row)
  }

  prove every feather in 0..spots.size { has_row(rows, feather, direction) } by {
    starts_reach_all(spots, rows, direction, feather)
  }

  rows
}

fn row_from(spots: [Spot], start: Spot, direction: Direction) -> Row {
  proved require spots.has(start) and is_start(spots, start, direction)
  claim result.direction == direction and is_whole_line(spots, result)
  claim spots[result.feathers[0]] == start

  var feathers = List<Feather>(), spot = start
  while spots.find(spot) is some(feather) {
    invariant if feathers.is_empty() {
      spot == start
    } else {
      spots[feathers[0]] == start and leads_to(spots[feathers[feathers.size - 1]], direction, spot)
    }

    feathers.push(feather)
    spot = spot.stepped(direction, 1)
  }

  Row { direction, feathers }
}

pub fn Patch.size(self) -> Size { @spots.size }

pub fn Patch.are_touching(self, a: Feather, b: Feather) -> Bool {
  claim result
    == (@spots.get(a) is some(here) and @spots.get(b) is some(there) and any direction: Direction {
      leads_to(here, direction, there) or leads_to(there, direction, here)
    })

  a < @spots.size and b < @spots.size and @spots[a].touches(@spots[b])
}

pub fn Patch.neighbors(self, feather: Feather) -> List<Feather> {
  claim every other: Feather { result.has(other) == @are_touching(feather, other) }

  var found = List<Feather>()
  for other in 0..@size() {
    if @are_touching(feather, other) { found.push(other) }
  }

  found
}

// The positions in `rows` of the three rows that a feather is in.
pub fn Patch.rows_through(self, feather: Feather) -> List<Size> {
  claim every position: Size {
    result.has(position) == (@rows.get(position) is some(row) and row.feathers.has(feather))
  }

  var found = List<Size>()
  for position, row in @rows {
    if row.feathers.has(feather) { found.push(position) }
  }

  found
}

// Steps through a feather's across, rising and falling rows, and then none.
pub fn Patch.row_after(self, row: Size?, feather: Feather) -> Size? {
  claim if result is some(next) { @rows.get(next) is some(it) and it.feathers.has(feather) }

  @rows_through(feather).first_where(next => row.map(present => next > present) else true)
}

pub type Heading = left | right | up | down

// Where an arrow key leads. Up and down zigzag, so as to stay in one column.
pub fn Patch.moved(self, feather: Feather, heading: Heading) -> Feather {
  spot = @spots[feather]
  side: i32 = if spot.tier % 2 == 0 { 1 } else { -1 }
  steps: List<(i32, i32)> = match heading {
    :left => [(0, -2)]
    :right => [(0, 2)]
    :up => [(-1, side), (-1, -side)]
    :down => [(1, side), (1, -side)]
  }

  for (down, across) in steps {
    if @spots.find(Spot { tier: spot.tier + down, column: spot.column + across }) is some(next) {
      return next
    }
  }

  feather
}
