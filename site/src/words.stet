// The sentences that the page makes up.
import ./rules/clues { Count }
import ./rules/comparing { tilt_darkened_by_turn, tilt_lit_by_turn }
import ./rules/deduction { Fact }
import ./rules/hint { Hint }
import ./rules/patch { Feather, Patch }
import ./rules/row_sum { Finding }
import ./rules/sheet { Mark, Sheet }
import ./rules/tilt { Pose, flashes, tilts_flashing_in }
import ./rules/tilt_set { no_tilt }

// As in "1, 2 or 3".
pub fn listing<Number: Shown>(numbers: [Number], last_word: Str) -> Text {
  last = numbers.last() else return ""
  if numbers.size == 1 { return "{last}" }
  others = numbers[..numbers.size - 1].map(number => "{number}").join(", ")
  "{others} {last_word} {last}"
}

// This is none if nothing that's set or noted breaks a rule.
pub fn warning(broken_poses: [Pose], clash_count: Size) -> Text? {
  if clash_count > 0 { return "Touching feathers are over two steps apart." }
  if broken_poses.is_empty() { return none }
  poses = listing(broken_poses, "and")
  if broken_poses.size == 1 {
    "A count in pose {poses} can’t be met."
  } else {
    "Counts in poses {poses} can’t be met."
  }
}

// What starting over would erase.
pub fn at_stake(sheet: Sheet) -> Text {
  count = sheet.set_count().with_noun("feather is", "feathers are")
  "{count} set. Starting over erases every tilt and note."
}

// Why the hint holds, and then what it means for its feather.
pub fn explanation(hint: Hint, sheet: Sheet) -> Text {
  match hint {
    :mistake(feather) if sheet.tilt_of(feather) is not none =>
      "The outlined feather has the wrong tilt."
    :mistake(_) => "The outlined feather’s notes leave out its true tilt."
    :last_note(found) => "Your notes leave just one tilt. {conclusion(found)}"
    :step(fact, all) => "{reason(fact, all[0], sheet)} {conclusion(all[0])}"
  }
}

fn conclusion(found: Finding) -> Text {
  "So the outlined feather must be tilt {listing(found.left.tilts(), "or")}."
}

fn reason(fact: Fact, found: Finding, sheet: Sheet) -> Text {
  match fact {
    :count(count) => count_reason(count, found.left.any(tilt => flashes(tilt, count.pose)))
    :turn(from, to) => turn_reason(from, to)
    :touch(_, neighbor) => {
      tilts = listing(sheet.marks[neighbor].options().tilts(), "or")
      "The dashed feather is tilt {tilts}, and those that touch it are within two steps."
    }
  }
}

fn count_reason(count: Count, must_flash: Bool) -> Text {
  tilts = listing(tilts_flashing_in(count.pose), "or")
  number = if count.flashing == 0 {
    "no flashes"
  } else {
    count.flashing.with_noun("flash", "flashes")
  }

  start = "In pose {count.pose} this row has {number}"
  if must_flash {
    return "{start}, which takes every feather that can still be tilt {tilts}."
  }

  if count.flashing == 0 { return "{start}, which rules out tilt {tilts}." }
  "{start}, and that’s already accounted for, so no other feather is tilt {tilts}."
}

fn turn_reason(from: Count, to: Count) -> Text {
  start = "From pose {from.pose} to {to.pose} this row goes from {from.flashing} to {to.flashing}."
  change = (to.flashing - from.flashing).abs()
  meaning = match (tilt_lit_by_turn(from.pose), tilt_darkened_by_turn(from.pose)) {
    (some(lit), some(darkened)) => {
      (more, fewer) = if to.flashing > from.flashing { (lit, darkened) } else { (darkened, lit) }
      balance = if change == 0 {
        "as many of one as of the other"
      } else {
        "{change} more of tilt {more} than of tilt {fewer}"
      }

      "That turn lights tilt {lit} and darkens tilt {darkened}, so the row has {balance}."
    }
    (some(lit), none) =>
      "That turn only lights tilt {lit}, so the row has exactly {change} of those."
    (none, some(darkened)) =>
      "That turn only darkens tilt {darkened}, so the row has exactly {change} of those."
    (none, none) => panic("every turn lights or darkens a tilt")
  }

  "{start} {meaning}"
}

// What a screen reader says of the selected feather.
pub fn description(patch: Patch, feather: Feather, mark: Mark, pose: Pose) -> Text {
  tier = patch.spots[feather].tier
  place = patch.spots[..=feather].count(spot => spot.tier == tier)
  state = match mark.tilt {
    some(tilt) => "tilt {tilt}"
    none if mark.notes == no_tilt => "not set"
    none => "noted as {listing(mark.notes.tilts(), "or")}"
  }

  look = mark.look_in(pose)
  ending = if look == :undecided { "" } else { ", {look.name}" }
  "Line {tier + 1}, feather {place}: {state}{ending}"
}
