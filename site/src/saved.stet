// Keeps the journal in the browser, where every tab shares it.
import storage
import ./journal { Entry, Journal, read_journal }
import ./rules/species { Bird }
import ./zero_switch

// `:unsent` is the area that outlasts a crash.
live slot = storage.slot(
  "feathers",
  Journal {},
  from_text: read_journal,
  area: :unsent,
  on.outside_change: look_for_recovery(),
)

// What earlier versions saved. It's left as it is, and counts only until `slot` has any text.
var earlier_text = Storage.get(:local, "feathers")

// When the page opened, for as long as the player hasn't done anything that's saved.
var untouched_since: Moment? = none

// Whether the work that a crash took has come back, before the player did anything.
pub var has_recovered = false

// A move may be what finds that work was lost, and mustn't end a notice that hasn't been shown.
var is_loss_shown = false

pub live journal = if @slot.is_unreadable {
  Journal { ..@slot.value, has_lost_work: true }
} else {
  @slot.found else earlier_journal()
}

fn earlier_journal() -> Journal {
  text = @earlier_text else return Journal {}
  read_journal(text) else Journal { has_lost_work: true }
}

task show_loss {
  restart on @journal.has_lost_work

  @is_loss_shown = @journal.has_lost_work
}

pub fn record_opening(bird: Bird) {
  catch_up()
  now = Clock.now()
  @slot.change(it => it.open(bird, now))
}

// The only way to change a bird's work. `change` is given the newest entry, which may be newer than
// what this tab has shown, and returns none to leave it alone.
pub fn revise(bird: Bird, change: fn(Entry) -> Entry?) {
  catch_up()
  newest = @journal.entry_for(bird)
  changed = change(newest) else return
  now = Clock.now()
  @slot.change(it => {
    it.put(changed)
    it.open(bird, now)
  })

  if @is_loss_shown and changed.sheet != newest.sheet {
    @slot.change(it => it.has_lost_work = false)
  }
}

// Without this, a save would erase what the tab missed while it was frozen, what an earlier version
// saved, or the fact that work was lost.
fn catch_up() {
  @untouched_since = none
  zero_switch.read_again()
  @slot.read_again()
  if @slot.found is none or @slot.is_unreadable { @slot.set(@journal) }
  @earlier_text = none
}

// What a crash took comes back just after the page opens, as if another tab had saved it.
pub fn expect_recovery() { @untouched_since = Clock.now() }

// Recovered work has a bird that was opened before this visit, unlike one that another tab has just
// opened.
fn look_for_recovery() {
  arrival = @untouched_since else return
  if @journal.opened_at < arrival and not @journal.is_empty() { @has_recovered = true }
}
