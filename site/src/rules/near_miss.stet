// What a near miss is.
import ./formation { Pose }
import ./lake { Lake, gaps_agree_with_the_verdict }
import ./naming { is_renaming }

// No eel of a near miss is more than this many centimeters beyond the band.
pub const widest_miss = 10

// This goes by the figures that the panel shows, and not by the formation's size.
pub fn is_near_miss(lake: Lake, pose: Pose) -> Bool {
  spec corners = lake.formation.corners(pose)
  claim result
    == ((any corner in corners { lake.shore.gap_in_centimeters(corner) > lake.reach })
      and every corner in corners { lake.shore.gap_in_centimeters(corner) <= lake.reach + 10 })
  claim if result { not lake.fits(pose) }

  prove every corner in corners {
    (lake.shore.gap_in_centimeters(corner) <= lake.reach) == lake.can_rest_at(corner)
  } by {
    gaps_agree_with_the_verdict(lake, corner)
  }

  gaps = lake.formation.corners(pose).map(corner => lake.shore.gap_in_centimeters(corner))
  gaps.any(gap => gap > lake.reach) and gaps.all(gap => gap <= lake.reach + widest_miss)
}

pub proof fn renamings_miss_alike(lake: Lake, pose: Pose, renamed: Pose) {
  require is_renaming(lake.formation, pose, renamed)
  claim is_near_miss(lake, renamed) == is_near_miss(lake, pose)
}
