// What's kept in the browser between visits.
import json { Json }
import ../rules/formation { Pose }
import ../rules/logbook { Logbook }
import ./place { Place }

pub data Page { finds: List<Pose> = [], is_complete: Bool = false }
pub Page is Json

// Lakes are named by their codes.
pub data Journal { last_lake: Text = "", pages: Map<Text, Page> = Map() }
pub Journal is Json

pub fn Journal.page(self, place: Place) -> Page { @pages.get(place.code()) else Page {} }

// The lakes that aren't on the voyage, newest first.
pub fn Journal.own_places(self) -> List<Place> {
  @pages.keys()
    .filter_map(code => Place.from_code(code))
    .filter(it => it is not :stop(_))
    .reversed()
}

// Saved finds aren't trusted. The logbook judges each one again, as it would a new one.
pub fn Journal.restore(self, place: Place, edit logbook: Logbook) {
  for pose in @page(place).finds { _ = logbook.record(pose) }
}

// Any finds that another tab has saved are kept too.
pub fn Journal.write(edit self, place: Place, logbook: Logbook) {
  var merged = copy logbook
  @restore(place, edit merged)
  finds = merged.entries.filter(entry => entry.is_found).map(entry => entry.pose)
  @pages[place.code()] = Page { finds, is_complete: merged.is_complete() }
}

pub fn Journal.tear_out(edit self, place: Place) {
  code = place.code()
  @pages.retain((other, _) => other != code)
}
