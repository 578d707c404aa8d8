// A lake, and the rule for whether a formation fits it.
import ./formation { Formation, Pose }
import ./point { Distance, Point, millimeters_per_centimeter }
import ./shore { Shore }

// Limits are in whole centimeters, which is how the page shows them.
pub type Centimeters = Int where 1 <= it <= 1000

pub data Lake {
  shore: Shore,
  formation: Formation,
  reach: Centimeters,         // How far from the shore an eel can rest.
  minimum_size: Centimeters,  // The shortest side has to be longer than this.
}

pub fn millimeters(length: Centimeters) -> Distance { length * millimeters_per_centimeter }

pub fn Lake.can_rest_at(self, point: Point) -> Bool { @shore.is_within(millimeters(@reach), point) }

pub fn Lake.is_large_enough(self, pose: Pose) -> Bool {
  @formation.size_squared(pose) > millimeters(@minimum_size) * millimeters(@minimum_size)
}

pub fn Lake.fits(self, pose: Pose) -> Bool {
  spec corners = @formation.corners(pose)
  spec least = @minimum_size * 10
  claim result
    == ((every corner in corners { @shore.is_within(@reach * 10, corner) }) and every i in 0..4 {
      corners[i].distance_squared(corners[(i + 1) % 4]) > least * least
    })

  @is_large_enough(pose) and @formation.corners(pose).all(corner => @can_rest_at(corner))
}

// The shortest side in centimeters, rounded up, so that it exceeds the minimum just when the
// formation is large enough.
pub fn Lake.size_in_centimeters(self, pose: Pose) -> Int {
  claim (result > @minimum_size) == @is_large_enough(pose)
  claim result >= 0 and 100 * result * result >= @formation.size_squared(pose)
  claim result == 0 or 100 * (result - 1) * (result - 1) < @formation.size_squared(pose)

  size_squared = @formation.size_squared(pose)
  var size = 0
  while millimeters_per_centimeter * size * millimeters_per_centimeter * size < size_squared {
    invariant size == 0 or 100 * (size - 1) * (size - 1) < size_squared

    size += 1
  }

  size
}

// The gap that's shown for an eel is within the reach just when the eel can rest.
pub proof fn gaps_agree_with_the_verdict(lake: Lake, point: Point) {
  spec gap = lake.shore.gap_in_centimeters(point)
  claim (gap <= lake.reach) == lake.can_rest_at(point)

  if gap <= lake.reach {
    shore.further_is_within_too(lake.shore, point, gap * 10, lake.reach * 10)
  }
}
