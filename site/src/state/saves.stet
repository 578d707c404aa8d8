// The journal and the player's own shapes, as they're kept in the browser's storage.
import json { Json }
import storage
import ../lakes/journal { Journal, Page }
import ../lakes/place { Place }
import ../lakes/shelf { read_shelf, shelved }
import ../rules/formation { Formation }
import ../rules/logbook { Logbook }

live slot = storage.slot("journal", Journal {}, on.outside_change: @outside_changes += 1)

pub live journal = @slot.value

// This goes up whenever another tab changes the journal.
pub var outside_changes = 0

pub fn remember_visit(place: Place) {
  if @journal.last_lake != place.code() { @slot.change(it => it.last_lake = place.code()) }
}

pub fn write(place: Place, logbook: Logbook) { @slot.change(it => it.write(place, logbook)) }

// Gives a lake a page, so that it's listed before anything has been found in it.
pub fn keep(place: Place) {
  @slot.change(it => { _ = it.pages.get_or_insert(place.code(), Page {}) })
}

pub fn forget(place: Place) { @slot.change(it => it.tear_out(place)) }

data SavedShapes { codes: List<Text> = [] }
SavedShapes is Json

live shelf = storage.slot("shapes", SavedShapes {})

// These are offered after the five, newest first.
pub live shapes = read_shelf(@shelf.value.codes)

pub fn keep_formation(formation: Formation) {
  if formation is not :own(_) or @shapes.has(formation) { return }
  @shelf.change(
    it => it.codes = shelved(read_shelf(it.codes), formation).map(shape => shape.code())
  )
}
