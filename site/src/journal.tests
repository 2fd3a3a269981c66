fn finished(species: Species, number: Int) -> Entry {
  Entry { ..Journal {}.entry_for(Bird { species, number }), was_finished: true }
}

test "the next bird is the first of its species that isn't finished" {
  var journal = Journal {}
  for number in [2, 1, 4, 1] { journal.put(finished(:ruby, number)) }
  journal.put(journal.entry_for(Bird { species: :ruby, number: 3 }))
  journal.put(finished(:bee, 3))
  expect journal.first_unfinished(:ruby).number == 3 and journal.finished_count(:ruby) == 3
  expect journal.first_unfinished(:bee).number == 1 and journal.finished_count(:bee) == 1
}
