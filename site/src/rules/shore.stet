// The edge of a lake, and how far a point is from it.
import ./point { Coordinate, Distance, Point, millimeters_per_centimeter }
import ./stretch { ShorePoint, is_near_stretch }

// A closed line of straight stretches. The last point is joined to the first.
pub data Shore { points: List<ShorePoint> } where points.size >= 3

pub fn Shore.after(self, index: Size) -> ShorePoint {
  claim if index < @points.size - 1 { result == @points[index + 1] }
  claim if index == @points.size - 1 { result == @points[0] }

  @points[(index + 1) % @points.size]
}

// Whether any part of the shore is within `distance` of the point.
pub fn Shore.is_within(self, distance: Distance, point: Point) -> Bool {
  claim result
    == any i in 0..@points.size { is_near_stretch(point, distance, @points[i], @after(i)) }

  for i in 0..@points.size {
    if is_near_stretch(point, distance, @points[i], @after(i)) { return true }
  }

  false
}

// The distance to the shore in centimeters, rounded up. It's found by the test that judges a fit,
// so the figure that a player reads can't disagree with the verdict.
pub fn Shore.gap_in_centimeters(self, point: Point) -> Int {
  claim 0 <= result <= widest_gap
  claim result == widest_gap or @is_within(result * millimeters_per_centimeter, point)
  claim result == 0 or not @is_within((result - 1) * millimeters_per_centimeter, point)

  // The shore is within `high` centimeters, and not within any fewer than `low`.
  var low = 0, high = widest_gap
  while low < high {
    invariant 0 <= low <= high <= widest_gap

    middle = (low + high) / 2
    if @is_within(middle * millimeters_per_centimeter, point) {
      high = middle
    } else {
      low = middle + 1
    }
  }

  low
}

// No point is this many centimeters from the seabed.
const widest_gap = 8000

pub proof fn further_is_within_too(shore: Shore, point: Point, near: Distance, far: Distance) {
  require near <= far
  claim if shore.is_within(near, point) { shore.is_within(far, point) }

  prove every i in 0..shore.points.size {
    if is_near_stretch(point, near, shore.points[i], shore.after(i)) {
      is_near_stretch(point, far, shore.points[i], shore.after(i))
    }
  } by {
    stretch.further_is_near_too(point, near, far, shore.points[i], shore.after(i))
  }
}
