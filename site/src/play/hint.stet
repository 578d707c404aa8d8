// A hint lights lanterns on the corners of a fit that hasn't been found yet.
import ../geometry/placement { Placement }
import ../geometry/plane { distance }
import ../rules/formation { Eel, Formation, Pose }
import ../rules/logbook { Logbook }

// One corner leaves a single slide to search. Two opposite corners give the fit away.
pub data Hint { pose: Pose, shows_both: Bool = false }

pub fn Hint.eels(self) -> List<Eel> {
  if @shows_both { [0, 2] } else { [0] }
}

// Picks the fit that the eels are nearest to. It's none if there's nothing left to find.
pub fn first_hint(logbook: Logbook, current: Pose) -> Hint? {
  claim if result is some(hint) {
    logbook.lake.fits(hint.pose) and not logbook.has_found(hint.pose)
  }

  claim (result is none) == every entry in logbook.entries { entry.is_found }

  left = logbook.entries.filter(entry => not entry.is_found)
  nearest = try left.min_by(entry => separation(logbook.lake.formation, entry.pose, current))
  Hint { pose: nearest.pose }
}

// How far the eels would have to swim in all, if each went to the nearest corner.
fn separation(formation: Formation, fit: Pose, current: Pose) -> F64 {
  corners = Placement.of(fit).corners(formation)
  Placement.of(current).corners(formation).sum(eel => {
    corners.map(corner => distance(corner, eel)).min() else panic("a formation has corners")
  })
}
