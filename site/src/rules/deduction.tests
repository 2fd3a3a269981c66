import ./samples { rosette_clues, rosette_showing }
import ./tilt_set { any_tilt }

// What a fact leaves to each feather that it narrows. Feathers not in `known` may have any tilt.
fn left_by(fact: Fact, known: [(Feather, List<Tilt>)] = []) -> List<(Feather, List<Tilt>)> {
  clues = rosette_clues()
  if not facts_of(clues).has(fact) { panic("the rosette has no such fact") }
  var options = List.filled(7, any_tilt)
  for (feather, tilts) in known { options[feather] = TiltSet.of(tilts) }
  findings(fact, clues, options).map(found => (found.feather, found.left.tilts()))
}

fn count_at(row: Size, pose: Int) -> Count {
  rosette_clues().count_at(row, pose) else panic("no such count")
}

test "a count of none, or of the whole row, narrows all of its feathers" {
  expect left_by(:count(count_at(0, 5))) == [(0, [1, 2, 3]), (1, [1, 2, 3])]
  expect left_by(:count(count_at(0, 2))) == [(0, [1, 2, 3]), (1, [1, 2, 3])]
}

test "any other count says nothing until enough of its row is known" {
  expect left_by(:count(count_at(1, 1))) == []
  expect left_by(:count(count_at(1, 1)), [(2, [1, 2])]) == [(3, [3, 4, 5]), (4, [3, 4, 5])]
  expect left_by(:count(count_at(1, 1)), [(3, [3]), (4, [4, 5])]) == [(2, [1, 2])]
}

test "a count that rises from pose 1 to pose 2 needs a feather of tilt 3" {
  turn = Fact.turn(count_at(0, 1), count_at(0, 2))
  expect left_by(turn) == []
  expect left_by(turn, [(0, [1, 2])]) == [(1, [3])]
}

test "a feather stays within two steps of something that its neighbor may be" {
  expect left_by(:touch(1, 0), [(0, [1])]) == [(1, [1, 2, 3])]
  expect left_by(:touch(1, 0), [(0, [1, 2])]) == [(1, [1, 2, 3, 4])]
  expect left_by(:touch(1, 0), [(0, [1, 5])]) == []
}

test "only visible counts of one row, in neighboring poses, make a turn" {
  facts = facts_of(rosette_showing([(0, 1), (0, 2), (0, 4), (1, 5)]))
  expect facts.filter(fact => fact is :turn(_, _)) == [:turn(count_at(0, 1), count_at(0, 2))]
}
