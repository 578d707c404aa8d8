// What a near miss is, and how far the eels may wriggle to close one.
import ./formation { Formation, Pose }
import ./lake { Lake, gaps_agree_with_the_verdict }
import ./naming { is_renaming }

// No eel of a near miss is more than this many centimeters beyond the band.
pub const widest_miss = 10

// No eel wriggles more than this many millimeters.
pub const longest_wriggle = 600

// This goes by the figures that the panel shows, and not by the formation's size.
pub fn is_near_miss(lake: Lake, pose: Pose) -> Bool {
  spec corners = lake.formation.corners(pose)
  claim result
    == ((any corner in corners { lake.shore.gap_in_centimeters(corner) > lake.reach })
      and every corner in corners { lake.shore.gap_in_centimeters(corner) <= lake.reach + 10 })
  claim if result { not lake.fits(pose) }

  prove every corner in corners {
    (lake.shore.gap_in_centimeters(corner) <= lake.reach) == lake.can_rest_at(corner)
  } by {
    gaps_agree_with_the_verdict(lake, corner)
  }

  gaps = lake.formation.corners(pose).map(corner => lake.shore.gap_in_centimeters(corner))
  gaps.any(gap => gap > lake.reach) and gaps.all(gap => gap <= lake.reach + widest_miss)
}

// Whether a wriggle is enough to take each eel from its place in one pose to its place in another.
pub fn is_wriggle(formation: Formation, from: Pose, to: Pose) -> Bool {
  claim result == every eel in 0..4 {
    formation.corners(from)[eel].distance_squared(formation.corners(to)[eel]) <= 600 * 600
  }

  claim result == (wriggle_squared(formation, from, to) <= 600 * 600)

  for eel, start in formation.corners(from) {
    if not start.is_within(longest_wriggle, formation.corners(to)[eel]) { return false }
  }

  true
}

// A wriggle is as long as the furthest that any eel moves. This is the square of that.
pub fn wriggle_squared(formation: Formation, from: Pose, to: Pose) -> Int {
  claim every limit: Int {
    (result <= limit) == every eel in 0..4 {
      formation.corners(from)[eel].distance_squared(formation.corners(to)[eel]) <= limit
    }
  }

  (starts, ends) = (formation.corners(from), formation.corners(to))
  max(
    max(starts[0].distance_squared(ends[0]), starts[1].distance_squared(ends[1])),
    max(starts[2].distance_squared(ends[2]), starts[3].distance_squared(ends[3])),
  )
}

pub proof fn renamings_miss_alike(lake: Lake, pose: Pose, renamed: Pose) {
  require is_renaming(lake.formation, pose, renamed)
  claim is_near_miss(lake, renamed) == is_near_miss(lake, pose)
}
