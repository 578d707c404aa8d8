// No rule can always say where one loose fit ends, so a fit is taken for a known one that's close.
import ./formation { Formation, Pose }
import ./logbook { Logbook, are_alike, every_entry_can_be_found }
import ./naming { is_renaming }
import ./nearby { is_close }
import ./point { Point }

// Only a fit that's over this many millimeters from every known one adds to a lake's total.
pub const too_like = 2100

// The distance between two fits is the furthest that a corner of either lies from the nearest
// corner of the other. This is its square.
pub fn distance_squared(formation: Formation, one: Pose, other: Pose) -> Int {
  claim every limit: Int {
    (result <= limit)
      == (each_is_near(formation.corners(one), formation.corners(other), limit)
        and each_is_near(formation.corners(other), formation.corners(one), limit))
  }

  (ones, others) = (formation.corners(one), formation.corners(other))
  max(furthest_from(ones, others), furthest_from(others, ones))
}

spec fn each_is_near(corners: [Point; 4], others: [Point; 4], limit_squared: Int) -> Bool {
  every corner in corners {
    any other in others { corner.distance_squared(other) <= limit_squared }
  }
}

fn furthest_from(corners: [Point; 4], others: [Point; 4]) -> Int {
  claim every limit: Int { (result <= limit) == each_is_near(corners, others, limit) }

  [a, b, c, d] = corners
  max(
    max(nearest_of(a, others), nearest_of(b, others)),
    max(nearest_of(c, others), nearest_of(d, others)),
  )
}

fn nearest_of(corner: Point, others: [Point; 4]) -> Int {
  [a, b, c, d] = others
  min(
    min(corner.distance_squared(a), corner.distance_squared(b)),
    min(corner.distance_squared(c), corner.distance_squared(d)),
  )
}

// No entry is closer to the pose than this one, and none that was known earlier is as close.
pub spec fn is_closest(logbook: Logbook, at: Int, pose: Pose) -> Bool {
  0 <= at < logbook.entries.size and every i, entry in logbook.entries {
    least = distance_squared(logbook.lake.formation, logbook.entries[at].pose, pose)
    other = distance_squared(logbook.lake.formation, entry.pose, pose)
    least < other or (least == other and at <= i)
  }
}

// The position of the closest known fit, if that's within 210 cm.
pub fn closest_known(logbook: Logbook, pose: Pose) -> Size? {
  claim (result is none)
    == every entry in logbook.entries { not is_close(logbook.lake.formation, entry.pose, pose) }

  claim if result is some(at) {
    is_closest(logbook, at, pose)
      and is_close(logbook.lake.formation, logbook.entries[at].pose, pose)
  }

  distances = logbook.entries.map(it => distance_squared(logbook.lake.formation, it.pose, pose))
  least = try distances.min()
  if least <= too_like * too_like { distances.find(least) } else { none }
}

// If any known fit is within 60 cm, so is the closest. It's a find only if one is that near.
pub proof fn closest_is_alike(logbook: Logbook, pose: Pose) {
  claim if logbook.knows(pose) {
    closest_known(logbook, pose) is some(at)
      and are_alike(logbook.lake.formation, logbook.entries[at].pose, pose)
      and (logbook.has_found(pose) or not logbook.has_found(logbook.entries[at].pose))
  }

  formation = logbook.lake.formation
  prove every entry in logbook.entries {
    are_alike(formation, entry.pose, pose)
      == (distance_squared(formation, entry.pose, pose) <= 600 * 600)
  }

  if closest_known(logbook, pose) is some(at) and not logbook.entries[at].is_found {
    every_entry_can_be_found(logbook, at)
  }
}

// As play goes on, the fit that a pose is taken for can only give way to one that has been found.
pub proof fn only_a_find_comes_closer(earlier: Logbook, later: Logbook, pose: Pose) {
  require later.follows(earlier)
  claim closest_known(later, pose) == closest_known(earlier, pose)
    or (closest_known(later, pose) is some(at) and later.has_found(later.entries[at].pose))

  if closest_known(later, pose) is some(at) and at >= earlier.entries.size {
    prove later.has_found(later.entries[at].pose)
  }
}

pub proof fn renamings_have_one_closest(logbook: Logbook, pose: Pose, renamed: Pose) {
  require is_renaming(logbook.lake.formation, pose, renamed)
  claim closest_known(logbook, renamed) == closest_known(logbook, pose)

  formation = logbook.lake.formation
  prove every entry in logbook.entries {
    distance_squared(formation, entry.pose, pose)
      == distance_squared(formation, entry.pose, renamed)
  } by {
    order_is_ignored(
      formation.corners(entry.pose),
      formation.corners(pose),
      formation.corners(renamed),
    )
  }
}

proof fn order_is_ignored(known: [Point; 4], corners: [Point; 4], renamed: [Point; 4]) {
  require every corner in corners { renamed.has(corner) }
  require every corner in renamed { corners.has(corner) }
  claim furthest_from(known, corners) == furthest_from(known, renamed)
  claim furthest_from(corners, known) == furthest_from(renamed, known)
}
