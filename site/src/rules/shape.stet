// What the proofs mean by a throat's shape and its rows.
import ./patch { Direction, Feather, Row, Spot }

// `next` is one step from `spot`. This spells the steps out, so that it checks Direction's table.
pub spec fn leads_to(spot: Spot, direction: Direction, next: Spot) -> Bool {
  (down, across) = (Int(next.tier) - spot.tier, Int(next.column) - spot.column)
  match direction {
    :across => down == 0 and across == 2
    :rising => down == 1 and across == -1
    :falling => down == -1 and across == -1
  }
}

pub spec fn are_in_reading_order(spots: [Spot]) -> Bool {
  every later in 0..spots.size {
    every earlier in 0..later {
      spots[earlier].tier < spots[later].tier
        or (spots[earlier].tier == spots[later].tier
          and spots[earlier].column < spots[later].column)
    }
  }
}

// The row goes a step at a time, from one edge of the throat to the other.
pub spec fn is_whole_line(spots: [Spot], row: Row) -> Bool {
  feathers = row.feathers
  feathers.size > 0
    and (every feather in feathers { feather < spots.size })
    and (every i in 1..feathers.size {
      leads_to(spots[feathers[i - 1]], row.direction, spots[feathers[i]])
    })
    and is_start(spots, spots[feathers[0]], row.direction)
    and (every spot in spots {
      not leads_to(spots[feathers[feathers.size - 1]], row.direction, spot)
    })
}

pub spec fn is_start(spots: [Spot], start: Spot, direction: Direction) -> Bool {
  every spot in spots { not leads_to(spot, direction, start) }
}

pub spec fn has_row(rows: [Row], feather: Int, direction: Direction) -> Bool {
  any row in rows { row.direction == direction and row.feathers.has(feather) }
}

// Rows that go the same way share no feather.
pub spec fn are_apart(rows: [Row]) -> Bool {
  every later in 0..rows.size {
    every earlier in 0..later {
      if rows[earlier].direction == rows[later].direction {
        every feather in rows[earlier].feathers { not rows[later].feathers.has(feather) }
      }
    }
  }
}

// Each tier is centered, and its feathers are side by side.
pub spec fn is_on_throat(widths: [u8], spot: Spot) -> Bool {
  widths.get(spot.tier) is some(width)
    and Int(spot.column).abs() < width
    and (Int(spot.column) + width) % 2 == 1
}

// By induction back along both rows.
pub proof fn lines_that_meet_start_together(spots: [Spot], a: Row, b: Row, feather: Feather) {
  require are_in_reading_order(spots)
  require is_whole_line(spots, a) and is_whole_line(spots, b) and a.direction == b.direction
  claim if a.feathers.has(feather) and b.feathers.has(feather) { a.feathers[0] == b.feathers[0] }
  decreases a.feathers.find(feather) else 0

  if a.feathers.find(feather) is some(place) and place > 0 {
    lines_that_meet_start_together(spots, a, b, a.feathers[place - 1])
  }
}

// Any feather that doesn't start a row is in the row of the one before it.
pub proof fn starts_reach_all(spots: [Spot], rows: [Row], direction: Direction, feather: Int) {
  require are_in_reading_order(spots) and 0 <= feather < spots.size
  require every row in rows { is_whole_line(spots, row) }
  require every start in 0..spots.size {
    if is_start(spots, spots[start], direction) { has_row(rows, start, direction) }
  }

  claim has_row(rows, feather, direction)
  decreases if direction == :falling { spots.size - feather } else { feather }

  if spots.find_where(spot => leads_to(spot, direction, spots[feather])) is some(before) {
    starts_reach_all(spots, rows, direction, before)
  }
}
