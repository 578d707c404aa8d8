// Whatever decides if a formation counts is worked out in whole millimeters, so that no rounding
// can turn a miss into a fit. The origin is the middle of the seabed, and y points down the screen.

pub const millimeters_per_centimeter = 10

// These limits lie far beyond the seabed. They keep the products of coordinates inside an Int.
pub type Coordinate = Int where -50_000 <= it <= 50_000
pub type Distance = Int where 0 <= it <= 200_000

pub data Point { x: Coordinate, y: Coordinate }

pub fn Point.distance_squared(self, other: Point) -> Int {
  (other.x - @x) * (other.x - @x) + (other.y - @y) * (other.y - @y)
}

pub fn Point.is_within(self, distance: Distance, other: Point) -> Bool {
  @distance_squared(other) <= distance * distance
}
