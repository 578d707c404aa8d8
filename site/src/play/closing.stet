// How the eels close a near miss, when a gesture ends on one.
import ../rules/formation { Formation, Pose }
import ../rules/logbook { Logbook }
import ../rules/naming { namings, usual_naming }
import ../rules/near_miss { is_near_miss, is_wriggle }
import ../search/wriggle { shortest_wriggle }
import ./attempt { is_spent }

// The pose that's judged when the eels are let go on this one. They only wriggle for a new find, so
// that a player can edge away from an old one.
pub fn wriggled(logbook: Logbook, pose: Pose) -> Pose {
  if not is_near_miss(logbook.lake, pose) or logbook.has_found(pose) { return pose }

  // As for settling, rounding could lead another naming somewhere else.
  fit = fit_in_reach(logbook, usual_naming(logbook.lake.formation, pose)) else return pose
  if is_spent(logbook, fit) { pose } else { fit }
}

// This takes no notice of what has been found, or one near miss could count for one fit after
// another.
fn fit_in_reach(logbook: Logbook, start: Pose) -> Pose? {
  for entry in logbook.entries {
    if naming_in_reach(logbook.lake.formation, entry.pose, start) is some(fit) { return fit }
  }

  shortest_wriggle(logbook.lake, start)
}

fn naming_in_reach(formation: Formation, fit: Pose, start: Pose) -> Pose? {
  namings(formation, fit).first_where(it => is_wriggle(formation, start, it))
}
