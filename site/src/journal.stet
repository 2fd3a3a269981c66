// What's saved in the browser: the player's work on each bird, and the one that they last opened.
import json { Json, RawJson }
import ./rules/sheet { Sheet }
import ./rules/species { Bird, Species, feather_count }
import ./rules/tilt { Pose, facing_forward }

// `was_finished` stays true if the player starts the bird over, and then `is_replay` is true until
// they finish it again.
pub data Entry is Json {
  bird: Bird,
  sheet: Sheet,
  seen_poses: List<Pose> = [facing_forward],
  was_finished: Bool = false,
  is_replay: Bool = false,
} where sheet.marks.size == feather_count(bird.species)

pub fn Entry.with_sheet(self, sheet: Sheet, is_finished: Bool) -> Entry {
  Entry {
    ..self,
    sheet,
    was_finished: @was_finished or is_finished,
    is_replay: @was_finished and not is_finished,
  }
}

// `opened_at` is when `last_opened` last changed. `has_lost_work` is true from when some saved work
// couldn't be read until the player's next move.
pub data Journal is Json {
  last_opened: Bird? = none,
  opened_at: Moment = Moment.epoch(),
  entries: List<Entry> = [],
  has_lost_work: Bool = false,
}

// A saved journal whose parts haven't been read yet.
data Unread is Json { last_opened: RawJson? = none, entries: List<RawJson> = [] }

pub fn read_journal(text: Str) -> Journal? {
  if json.try_decode<Journal>(text) is some(whole) { whole } else { salvage(text) }
}

// Reads each part by itself, so that a damaged one doesn't cost the player the others.
fn salvage(text: Str) -> Journal? {
  unread = try json.try_decode<Unread>(text)
  Journal {
    last_opened: if unread.last_opened is some(bird) {
      json.try_decode<Bird>(bird.text())
    } else {
      none
    },
    entries: unread.entries.filter_map(entry => json.try_decode<Entry>(entry.text())),
    has_lost_work: true,
  }
}

pub fn Journal.is_empty(self) -> Bool { @last_opened is none and @entries.is_empty() }

pub fn Journal.open(edit self, bird: Bird, now: Moment) {
  claim @last_opened == bird and @entries == old @entries

  if @last_opened != bird { (@last_opened, @opened_at) = (bird, now) }
}

pub fn Journal.entry_for(self, bird: Bird) -> Entry {
  @entries.first_where(entry => entry.bird == bird)
    else Entry { bird, sheet: Sheet.blank(feather_count(bird.species)) }
}

pub fn Journal.put(edit self, entry: Entry) {
  // Work on one bird never costs the player their work on another.
  claim every other in old @entries { other.bird == entry.bird or @entries.has(other) }
  claim @entry_for(entry.bird) == entry
  claim every bird: Bird {
    bird == entry.bird or @entry_for(bird) == (old self).entry_for(bird)
  }

  @entries.retain(other => other.bird != entry.bird)
  @entries.push(entry)
}

pub fn Journal.finished_count(self, species: Species) -> Size {
  @entries.count(entry => entry.bird.species == species and entry.was_finished)
}

pub fn Journal.first_unfinished(self, species: Species) -> Bird {
  var bird = Bird { species, number: 1 }
  while @entry_for(bird).was_finished { bird.number += 1 }
  bird
}

// The birds that have unfinished work on them, with the latest first.
pub fn Journal.under_way(self) -> List<Entry> {
  @entries
    .filter(entry => not entry.sheet.is_blank() and (entry.is_replay or not entry.was_finished))
    .reversed()
}
