// What's kept in the browser between visits.
import json { Json }
import ../rules/formation { Pose }
import ../rules/logbook { Logbook }
import ../rules/restoring { has_all, is_restored }
import ./place { Place }

// Like the finds, `is_complete` is checked again before it's shown.
pub data Page { finds: List<Pose> = [], is_complete: Bool = false }
pub Page is Json

// Lakes are named by their codes.
pub data Journal { last_lake: Text = "", pages: Map<Text, Page> = Map() }
pub Journal is Json

pub fn Journal.page(self, place: Place) -> Page { @pages.get(place.code()) else Page {} }

// The lakes that aren't on the voyage, newest first.
pub fn Journal.own_places(self) -> List<Place> {
  @pages.keys()
    .filter_map(code => Place.from_code(code))
    .filter(it => it is not :stop(_))
    .reversed()
}

// Saved finds aren't trusted. The logbook checks that each one fits, and counts it once.
pub fn Journal.restore(self, place: Place, edit logbook: Logbook) {
  spec saved = @page(place).finds
  claim is_restored(logbook, old logbook, saved)
  claim if has_all(old logbook, saved) { identical(logbook, old logbook) }

  spec before = logbook
  for i, pose in @page(place).finds {
    invariant is_restored(logbook, before, saved[..i])
    invariant if has_all(before, saved) { identical(logbook, before) }

    _ = logbook.restore(pose)
  }
}

pub fn Journal.restored(self, place: Place, take logbook: Logbook) -> Logbook {
  claim is_restored(result, old logbook, @page(place).finds)
  claim if has_all(old logbook, @page(place).finds) { identical(result, old logbook) }

  @restore(place, edit logbook)
  logbook
}

// Any finds that another tab has saved are kept too.
pub fn Journal.write(edit self, place: Place, logbook: Logbook) {
  claim @page(place).finds == (old self).restored(place, logbook).finds()
  claim @page(place).is_complete == (old self).restored(place, logbook).is_complete()
  claim every code: Text {
    code == place.code() or @pages.get(code) == (old @pages).get(code)
  }

  merged = @restored(place, logbook)
  @pages[place.code()] = Page { finds: merged.finds(), is_complete: merged.is_complete() }
}

pub fn Journal.tear_out(edit self, place: Place) {
  claim @page(place).finds.is_empty()
  claim every code: Text {
    code == place.code() or @pages.get(code) == (old @pages).get(code)
  }

  torn = place.code()
  @pages.retain((code, _) => code != torn)
}
