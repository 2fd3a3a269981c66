import ./rules/sheet { Mark }
import ./rules/tilt { all_tilts }
import ./rules/tilt_set { TiltSet }

fn finished(species: Species, number: Int) -> Entry {
  Entry { ..Journal {}.entry_for(Bird { species, number }), was_finished: true }
}

test "the next bird is the first of its species that isn't finished" {
  var journal = Journal {}
  for number in [2, 1, 4, 1] { journal.put(finished(:ruby, number)) }
  journal.put(journal.entry_for(Bird { species: :ruby, number: 3 }))
  journal.put(finished(:bee, 3))
  expect journal.first_unfinished(:ruby).number == 3 and journal.finished_count(:ruby) == 3
  expect journal.first_unfinished(:bee).number == 1 and journal.finished_count(:bee) == 1
}

test "a journal reads back as it was saved" (
  last_opened: Bird?,
  opened_at: Moment,
  has_lost_work: Bool,
  work: List<(Bird, Mark, List<Pose>, Bool, Bool)>,
) {
  var journal = Journal { last_opened, opened_at, has_lost_work }
  for (bird, mark, seen_poses, was_finished, is_replay) in work {
    sheet = Sheet { marks: List.filled(feather_count(bird.species), mark) }
    journal.put(Entry { bird, sheet, seen_poses, was_finished, is_replay })
  }

  expect read_journal(json.encode(journal)) == journal
}

test "a damaged entry is left out, and those on either side of it are kept" {
  (before, after) = (finished(:ruby, 1), finished(:bee, 3))
  whole = json.encode(finished(:bee, 2))
  damaged = each(
    whole.replace("bee", "ruby"),
    whole.replace("bee", "dodo"),
    whole.replace(`"number":2`, `"number":0`),
    whole.replace(`{"notes"`, `{"tilt":6,"notes"`),
    whole.replace(`"bits":0`, `"bits":32`),
    whole.replace("[3]", "[0]"),
    "null",
  )

  entries = [json.encode(before), damaged, json.encode(after)].join(",")
  expect read_journal("\{\"last_opened\":{json.encode(after.bird)},\"entries\":[{entries}]}")
    == Journal { last_opened: after.bird, entries: [before, after], has_lost_work: true }
}

test "a last bird that makes no sense doesn't cost any work" {
  journal = Journal {
    last_opened: Bird { species: :ruby, number: 1 },
    entries: [finished(:bee, 1)],
  }

  expect read_journal(json.encode(journal).replace("ruby", "dodo"))
    == Journal { entries: journal.entries, has_lost_work: true }
}

test "text that isn't a journal at all is unreadable" {
  expect read_journal(each("", "[]", `{"entries":7}`, `{"entries":[`)) is none
}

test "text that's cut short anywhere is unreadable, and never passes for less work" {
  text = json.encode(Journal { entries: [finished(:bee, 1), finished(:bee, 2)] })
  for size in 0..text.size { expect read_journal(text[..size]) is none }
}

test "text that an earlier version saved keeps its meaning" {
  notes = [1, 2, 4, 8, 16].map(bits => json.fill(`{"notes":{"bits":?}}`, bits)).join(",")
  saved = `{"last_opened":{"species":"costas","number":8},"entries":[{`
    + `"bird":{"species":"bee","number":2},"seen_poses":[3,1],"was_finished":true,`
    + `"sheet":{"marks":[`
    + notes
    + `,{"tilt":4,"notes":{"bits":9}},{"notes":{"bits":0}}]}}]}`

  marks = all_tilts.map(tilt => Mark { notes: TiltSet.of([tilt]) })
    + [Mark { tilt: 4, notes: TiltSet.of([1, 4]) }, Mark {}]

  bird = Bird { species: :bee, number: 2 }
  entry = Entry { bird, sheet: Sheet { marks }, seen_poses: [3, 1], was_finished: true }
  expect read_journal(saved)
    == Journal { last_opened: Bird { species: :costas, number: 8 }, entries: [entry] }
}
