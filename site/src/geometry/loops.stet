// Closed lines, given as lists of points in which the last is joined to the first.
import ./plane { Vector, distance }

// A lake is this wide or tall, which leaves a margin of seabed round it.
const lake_extent = 8600.0

// A gap this narrow is only floating-point error.
const touching = 0.000_001

// Two lines run the same way if the cosine of their angle is over this, which is about 11 degrees.
const parallel = 0.98

fn bounds(points: [Vector]) -> (Vector, Vector) {
  var low = points[0], high = points[0]
  for point in points { (low, high) = (low.min(point), high.max(point)) }
  (low, high)
}

// The larger of the width and the height.
pub fn extent(points: [Vector]) -> F64 {
  (low, high) = bounds(points)
  (high - low).max_abs_component()
}

pub fn filling_seabed(points: [Vector]) -> List<Vector> {
  (low, high) = bounds(points)
  scale = lake_extent / extent(points)
  points.map(point => (point - low.mix(high, 0.5)) * scale)
}

pub fn area(points: [Vector]) -> F64 {
  var twice = 0.0
  for i, point in points { twice += point.cross(points[(i + 1) % points.size]) }
  twice.abs() / 2.0
}

// Whether the line from `a` to `b` passes through the one from `c` to `d`. For two stretches of one
// straight line, floating-point error decides the sides, so their boxes have to overlap too.
fn lines_cross(a: Vector, b: Vector, c: Vector, d: Vector) -> Bool {
  if is_left(c, a, b) == is_left(d, a, b) or is_left(a, c, d) == is_left(b, c, d) { return false }
  overlap = a.max(b).min(c.max(d)) - a.min(b).max(c.min(d))
  overlap.x >= 0.0 and overlap.y >= 0.0
}

fn is_left(point: Vector, from: Vector, to: Vector) -> Bool {
  (to - from).cross(point - from) < 0.0
}

// Whether the line from `c` to `d` sets off beside the one from `a` to `b`, and along it. If they
// run opposite ways, they may be the two banks of an inlet, so they have to touch.
fn runs_along(a: Vector, b: Vector, c: Vector, d: Vector, leeway: F64) -> Bool {
  (way, other_way) = ((b - a).normalize_or_zero(), (d - c).normalize_or_zero())
  if not -touching <= way.dot(c - a) <= distance(a, b) + touching { return false }
  gap = way.cross(c - a).abs()
  if way.dot(other_way) > parallel { return gap <= leeway + touching }
  way.dot(other_way) < -parallel and gap <= touching
}

// Two stretches that cross, each named by the point that it starts from.
pub fn find_crossing(points: [Vector]) -> (Int, Int)? { find_pair(points, lines_cross) }

// Two stretches that run along each other.
pub fn find_overlap(points: [Vector], leeway: F64) -> (Int, Int)? {
  find_pair(points, (a, b, c, d) => runs_along(a, b, c, d, leeway))
}

// Two stretches that do either.
fn find_tangle(points: [Vector], leeway: F64) -> (Int, Int)? {
  find_pair(points, (a, b, c, d) => lines_cross(a, b, c, d) or runs_along(a, b, c, d, leeway))
}

fn find_pair(points: [Vector], meet: fn(Vector, Vector, Vector, Vector) -> Bool) -> (Int, Int)? {
  for late in 0..points.size {
    end = points[(late + 1) % points.size]

    // Neighbors share a point, so they're left out.
    first = if late + 1 == points.size { 1 } else { 0 }
    for early in first..late - 1 {
      if meet(points[early], points[early + 1], points[late], end) { return (early, late) }
    }
  }

  none
}

// Cuts a loop in two wherever it crosses itself, or goes over its own track to within `leeway`, and
// keeps the largest part. A part is measured only once it has no crossing, since loops that run
// opposite ways cancel out in `area`.
pub fn untangled(take points: List<Vector>, leeway: F64 = 0.0) -> List<Vector> {
  var parts: List<List<Vector>> = [points], largest = List<Vector>()
  while parts.pop() is some(part) {
    if find_tangle(part, leeway) is some((early, late)) {
      parts.push(part[early + 1..=late].list())
      parts.push(part[..=early] + part[late + 1..])
    } else if area(part) >= area(largest) {
      largest = part
    }
  }

  largest
}

// Every point at which one loop crosses another.
pub fn meetings(one: [Vector], other: [Vector]) -> List<Vector> {
  var points = List<Vector>()
  for i, a in one {
    b = one[(i + 1) % one.size]
    for j, c in other {
      d = other[(j + 1) % other.size]
      if lines_cross(a, b, c, d) {
        points.push(a.mix(b, (c - a).cross(d - c) / (b - a).cross(d - c)))
      }
    }
  }

  points
}

// Cuts off every corner, a quarter of the way along each side.
pub fn smoothed(points: [Vector]) -> List<Vector> {
  var cut = List<Vector>()
  for i, point in points {
    next = points[(i + 1) % points.size]
    cut.push(point.mix(next, 0.25))
    cut.push(point.mix(next, 0.75))
  }

  cut
}
