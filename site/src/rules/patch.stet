// The shape of a throat: where its feathers are, which of them touch, and the rows that they form.

// Feathers are numbered from 0, in reading order.
pub type Feather = Size

// Feathers overlap like scales, so each tier is shifted by half a feather from the one above.
// `column` counts those halves from the middle of the throat.
pub data Spot { tier: i32, column: i32 }

pub fn Spot.touches(self, other: Spot) -> Bool {
  down = (Int(@tier) - other.tier).abs()
  across = (Int(@column) - other.column).abs()
  (down, across) is (0, 2) | (1, 1)
}

// Each feather is in three rows, named for how they look from left to right. The columns give the
// step along a row. The steps are a third of a turn apart, which spreads the rows' starts all round
// the throat.
pub table Direction | tier_step: i32 | column_step: i32 {
  across            | 0              | 2
  rising            | 1              | -1
  falling           | -1             | -1
}

pub fn Spot.stepped(self, direction: Direction, steps: i32) -> Spot {
  Spot {
    tier: @tier + direction.tier_step * steps,
    column: @column + direction.column_step * steps,
  }
}

pub data Row { direction: Direction, feathers: List<Feather> }

pub type Patch { pub readonly spots: List<Spot>, pub readonly rows: List<Row> }
  claim every row in @rows {
    every feather in row.feathers { feather < @spots.size }
  }

// `widths` has the number of feathers in each tier, from the top. Each differs from the next by
// one.
pub fn Patch.new(widths: [u8]) -> Patch {
  var spots = List<Spot>()
  for tier, width in widths {
    for place in 0..i32(width) {
      spots.push(Spot { tier: i32(tier), column: 2 * place - i32(width) + 1 })
    }
  }

  var rows = List<Row>()
  for direction in Direction.all {
    for spot in spots {
      if not spots.has(spot.stepped(direction, -1)) { rows.push(row_from(spots, spot, direction)) }
    }
  }

  Patch { spots, rows }
}

fn row_from(spots: [Spot], start: Spot, direction: Direction) -> Row {
  claim every feather in result.feathers { feather < spots.size }

  var feathers = List<Feather>(), spot = start
  while spots.find(spot) is some(feather) {
    feathers.push(feather)
    spot = spot.stepped(direction, 1)
  }

  Row { direction, feathers }
}

pub fn Patch.size(self) -> Size { @spots.size }

pub fn Patch.are_touching(self, a: Feather, b: Feather) -> Bool {
  a < @spots.size and b < @spots.size and @spots[a].touches(@spots[b])
}

pub fn Patch.neighbors(self, feather: Feather) -> List<Feather> {
  var found = List<Feather>()
  for other in 0..@size() {
    if @are_touching(feather, other) { found.push(other) }
  }

  found
}

// The positions in `rows` of the three rows that a feather is in.
pub fn Patch.rows_through(self, feather: Feather) -> List<Size> {
  var found = List<Size>()
  for position, row in @rows {
    if row.feathers.has(feather) { found.push(position) }
  }

  found
}

pub type Heading = left | right | up | down

// Where an arrow key leads. Up and down zigzag, so as to stay in one column.
pub fn Patch.moved(self, feather: Feather, heading: Heading) -> Feather {
  spot = @spots[feather]
  side: i32 = if spot.tier % 2 == 0 { 1 } else { -1 }
  steps: List<(i32, i32)> = match heading {
    :left => [(0, -2)]
    :right => [(0, 2)]
    :up => [(-1, side), (-1, -side)]
    :down => [(1, side), (1, -side)]
  }

  for (down, across) in steps {
    if @spots.find(Spot { tier: spot.tier + down, column: spot.column + across }) is some(next) {
      return next
    }
  }

  feather
}
