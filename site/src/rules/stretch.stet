// Whether a point is near one straight stretch of shore, and the proof that the answer is exact.
import ./point { Distance, Point }

// The seabed reaches this far from its middle, in each direction.
pub const seabed_radius = 5000

pub type OnSeabed = Int where -seabed_radius <= it <= seabed_radius
pub data ShorePoint { x: OnSeabed, y: OnSeabed }

// The nearest part of a stretch is one of its ends, or else the foot of the perpendicular.
pub fn is_near_stretch(point: Point, distance: Distance, from: ShorePoint, to: ShorePoint) -> Bool {
  (run_x, run_y) = (to.x - from.x, to.y - from.y)
  (away_x, away_y) = (point.x - from.x, point.y - from.y)
  length_squared = run_x * run_x + run_y * run_y
  along = away_x * run_x + away_y * run_y
  across = away_x * run_y - away_y * run_x

  if along <= 0 {
    return point.is_within(distance, Point { x: from.x, y: from.y })
  }

  if along >= length_squared { return point.is_within(distance, Point { x: to.x, y: to.y }) }
  across * across <= distance * distance * length_squared
}

// The spot that's `part / whole` of the way along a stretch.
pub spec data Spot { part: Int, whole: Int }

// Both sides of the comparison are multiplied by `whole`, so that nothing is divided.
spec fn is_near_spot(
  point: Point,
  distance: Int,
  from: ShorePoint,
  to: ShorePoint,
  spot: Spot,
) -> Bool {
  gap = scaled_gap(point.x - from.x, point.y - from.y, to.x - from.x, to.y - from.y, spot)
  0 <= spot.part <= spot.whole and spot.whole > 0 and gap <= scaled_square(distance, spot)
}

// A point that's called near really has a spot on the stretch within that distance of it.
pub proof fn near_is_never_wrong(
  point: Point,
  distance: Distance,
  from: ShorePoint,
  to: ShorePoint,
) {
  require is_near_stretch(point, distance, from, to)

  spec (run_x, run_y) = (to.x - from.x, to.y - from.y)
  spec (away_x, away_y) = (point.x - from.x, point.y - from.y)
  spec foot = Spot { part: away_x * run_x + away_y * run_y, whole: run_x * run_x + run_y * run_y }
  claim is_near_spot(point, distance, from, to, Spot { part: 0, whole: 1 })
    or is_near_spot(point, distance, from, to, Spot { part: 1, whole: 1 })
    or is_near_spot(point, distance, from, to, foot)

  if 0 < foot.part < foot.whole { foot_is_near(away_x, away_y, run_x, run_y, distance, foot) }
}

// A point that's within the distance of any spot on the stretch is called near.
pub proof fn near_is_never_missed(
  point: Point,
  distance: Distance,
  from: ShorePoint,
  to: ShorePoint,
  spot: Spot,
) {
  require is_near_spot(point, distance, from, to, spot)
  claim is_near_stretch(point, distance, from, to)

  (run_x, run_y) = (to.x - from.x, to.y - from.y)
  (away_x, away_y) = (point.x - from.x, point.y - from.y)
  along = away_x * run_x + away_y * run_y
  if along <= 0 {
    end_is_nearest(away_x, away_y, run_x, run_y, distance, spot)
  } else if along >= run_x * run_x + run_y * run_y {
    // Seen from its other end, this is the case above.
    end_is_nearest(point.x - to.x, point.y - to.y, -run_x, -run_y, distance, Spot {
      ..spot,
      part: spot.whole - spot.part,
    })
  } else {
    foot_is_nearest(away_x, away_y, run_x, run_y, distance, spot)
  }
}

pub proof fn further_is_near_too(
  point: Point,
  near: Distance,
  far: Distance,
  from: ShorePoint,
  to: ShorePoint,
) {
  require near <= far and is_near_stretch(point, near, from, to)
  claim is_near_stretch(point, far, from, to)

  mul_monotonic(near * near, far * far, norm(to.x - from.x, to.y - from.y))
}

// The rest is algebra, for a point at (x, y) and a stretch from the origin to (u, v).

spec fn norm(x: Int, y: Int) -> Int { x * x + y * y }

// The square of the distance from the point to the spot, times the square of `whole`.
spec fn scaled_gap(x: Int, y: Int, u: Int, v: Int, spot: Spot) -> Int {
  norm(x * spot.whole - u * spot.part, y * spot.whole - v * spot.part)
}

spec fn scaled_square(distance: Int, spot: Spot) -> Int {
  distance * distance * (spot.whole * spot.whole)
}

proof fn foot_is_near(x: Int, y: Int, u: Int, v: Int, distance: Int, foot: Spot) {
  spec across = x * v - y * u

  require foot.part == x * u + y * v and foot.whole == norm(u, v)
  require across * across <= distance * distance * foot.whole and foot.whole > 0

  claim scaled_gap(x, y, u, v, foot) <= scaled_square(distance, foot)

  prove scaled_gap(x, y, u, v, foot) == across * across * foot.whole
}

proof fn end_is_nearest(x: Int, y: Int, u: Int, v: Int, distance: Int, spot: Spot) {
  require spot.part >= 0 and spot.whole > 0 and x * u + y * v <= 0
  require scaled_gap(x, y, u, v, spot) <= scaled_square(distance, spot)
  claim norm(x, y) <= distance * distance

  (part, whole) = (spot.part, spot.whole)
  behind = -(x * u + y * v)
  prove scaled_gap(x, y, u, v, spot)
    == norm(x, y) * (whole * whole) + 2 * behind * (part * whole) + norm(u * part, v * part)
}

proof fn foot_is_nearest(x: Int, y: Int, u: Int, v: Int, distance: Int, spot: Spot) {
  spec gap = scaled_gap(x, y, u, v, spot)
  spec across = x * v - y * u

  require spot.whole > 0 and gap <= scaled_square(distance, spot)

  claim across * across <= distance * distance * norm(u, v)

  (part, whole) = (spot.part, spot.whole)
  past_foot = norm(u, v) * part - (x * u + y * v) * whole
  prove gap * norm(u, v) == across * across * (whole * whole) + past_foot * past_foot
  mul_monotonic(gap, scaled_square(distance, spot), norm(u, v))
  cancel(across * across, distance * distance * norm(u, v), whole * whole)
}

proof fn cancel(a: Int, b: Int, factor: Int) {
  require a * factor <= b * factor and factor > 0
  claim a <= b
}
