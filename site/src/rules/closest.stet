// Which of the known fits a pose is closest to, by the distance between fits.
import ./formation { Pose }
import ./logbook { Logbook }
import ./measures { are_same_fit, are_too_like, distance_squared, too_like_limit }
import ./naming { is_renaming }

// No entry is closer to the pose than this one, and none that was known earlier is as close.
pub spec fn is_least_distance(logbook: Logbook, at: Int, pose: Pose) -> Bool {
  0 <= at < logbook.entries.size and every i, entry in logbook.entries {
    least = distance_squared(logbook.lake.formation, logbook.entries[at].pose, pose)
    other = distance_squared(logbook.lake.formation, entry.pose, pose)
    least < other or (least == other and at <= i)
  }
}

// The position of the closest known fit, if that's within 210 cm.
pub fn closest_known(logbook: Logbook, pose: Pose) -> Size? {
  claim (result is none)
    == every entry in logbook.entries { not are_too_like(logbook.lake.formation, entry.pose, pose) }

  claim if result is some(at) {
    is_least_distance(logbook, at, pose)
      and are_too_like(logbook.lake.formation, logbook.entries[at].pose, pose)
  }

  distances = logbook.entries.map(it => distance_squared(logbook.lake.formation, it.pose, pose))
  least = try distances.min()
  if least <= too_like_limit * too_like_limit { distances.find(least) } else { none }
}

// This entry is within 60 cm of the pose. It's the first find that's so near, or else the closest.
pub spec fn stands_for(logbook: Logbook, at: Int, pose: Pose) -> Bool {
  formation = logbook.lake.formation
  0 <= at < logbook.entries.size
    and are_same_fit(formation, logbook.entries[at].pose, pose)
    and if logbook.has_found(pose) {
      logbook.entries[at].is_found and every i in 0..at {
        not (logbook.entries[i].is_found and are_same_fit(formation, logbook.entries[i].pose, pose))
      }
    } else {
      is_least_distance(logbook, at, pose)
    }
}

// The position of the known fit that's the same fit as this pose, if there's one.
pub fn known_as(logbook: Logbook, pose: Pose) -> Size? {
  claim (result is none) == not logbook.knows(pose)
  claim if result is some(at) { stands_for(logbook, at, pose) }

  if not logbook.knows(pose) { return none }
  if logbook.first_find_of(pose) is some(at) { return at }
  proof closest_is_the_same_fit(logbook, pose)
  closest_known(logbook, pose)
}

// If any known fit is within 60 cm, so is the closest.
proof fn closest_is_the_same_fit(logbook: Logbook, pose: Pose) {
  claim if logbook.knows(pose) {
    closest_known(logbook, pose) is some(at)
      and are_same_fit(logbook.lake.formation, logbook.entries[at].pose, pose)
  }
}

// As play goes on, the fit that a pose is taken for can only give way to one that has been found.
pub proof fn only_a_find_comes_closer(earlier: Logbook, later: Logbook, pose: Pose) {
  require later.follows(earlier)
  claim closest_known(later, pose) == closest_known(earlier, pose)
    or (closest_known(later, pose) is some(at) and later.has_found(later.entries[at].pose))
}

pub proof fn renamings_have_one_closest(logbook: Logbook, pose: Pose, renamed: Pose) {
  require is_renaming(logbook.lake.formation, pose, renamed)
  claim closest_known(logbook, renamed) == closest_known(logbook, pose)

  formation = logbook.lake.formation
  prove every entry in logbook.entries {
    distance_squared(formation, entry.pose, pose)
      == distance_squared(formation, entry.pose, renamed)
  } by {
    measures.renamings_are_as_distant(formation, entry.pose, pose, renamed)
  }
}
