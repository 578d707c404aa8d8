// How far a fit may settle. Whatever it settles onto is taken for it, so this keeps two distant
// fits from being taken for one.
import ./formation { Formation, Pose }
import ./lake { Lake }
import ./logbook { are_alike }
import ./naming { usual_naming }
import ./point { Point }

// No eel swims more than this many millimeters.
const longest_swim = 1500

// The way is checked after each of this many equal strokes, which are about 5 cm long at most.
const strokes = 32
type Stroke = Int where 0 <= it <= strokes

// Whether the eels can swim straight from one pose to another that's close, and fit all the way.
pub fn is_nearby(lake: Lake, from: Pose, to: Pose) -> Bool {
  spec starts = lake.formation.corners(from)
  spec ends = lake.formation.corners(to)
  spec is_short = every eel in 0..4 { starts[eel].distance_squared(ends[eel]) <= 1500 * 1500 }
  claim result == (is_short and every stroke in 0..=32 { lake.fits(on_the_way(from, to, stroke)) })
  claim if result { lake.fits(from) and lake.fits(to) }

  for eel, start in lake.formation.corners(from) {
    if not start.is_within(longest_swim, lake.formation.corners(to)[eel]) { return false }
  }

  for stroke in 0..=strokes {
    if not lake.fits(on_the_way(from, to, stroke)) { return false }
  }

  true
}

pub fn on_the_way(from: Pose, to: Pose, stroke: Stroke) -> Pose {
  Pose {
    x: between(from.x, to.x, stroke),
    y: between(from.y, to.y, stroke),
    step_x: between(from.step_x, to.step_x, stroke),
    step_y: between(from.step_y, to.step_y, stroke),
  }
}

fn between(from: Int, to: Int, stroke: Stroke) -> Int {
  claim (32 * result - (32 - stroke) * from - stroke * to).abs() < 32

  from + (to - from) * stroke / strokes
}

// Each corner of either pose is within 210 cm of a corner of the other. That's the longest swim,
// and then the 60 cm within which two fits are the same.
pub spec fn is_close(formation: Formation, one: Pose, other: Pose) -> Bool {
  is_near_each(formation.corners(one), formation.corners(other))
    and is_near_each(formation.corners(other), formation.corners(one))
}

spec fn is_near_each(corners: [Point; 4], others: [Point; 4]) -> Bool {
  every corner in corners {
    any other in others { corner.distance_squared(other) <= 2100 * 2100 }
  }
}

// A known fit that the eels settle onto is close to where they were let go.
pub proof fn settling_stays_close(lake: Lake, pose: Pose, snug: Pose, known: Pose) {
  spec start = usual_naming(lake.formation, pose)

  require snug == pose or is_nearby(lake, start, snug)
  require are_alike(lake.formation, known, snug)

  claim is_close(lake.formation, known, pose)

  if snug != pose {
    swim_stays_close(lake, start, snug, known)
    order_is_ignored(
      lake.formation.corners(known),
      lake.formation.corners(start),
      lake.formation.corners(pose),
    )
  }
}

proof fn order_is_ignored(known: [Point; 4], corners: [Point; 4], renamed: [Point; 4]) {
  require every corner in corners { renamed.has(corner) }
  require every corner in renamed { corners.has(corner) }
  require is_near_each(known, corners) and is_near_each(corners, known)
  claim is_near_each(known, renamed) and is_near_each(renamed, known)
}

proof fn swim_stays_close(lake: Lake, pose: Pose, snug: Pose, known: Pose) {
  require snug == pose or is_nearby(lake, pose, snug)
  require are_alike(lake.formation, known, snug)
  claim is_close(lake.formation, known, pose)

  (starts, ends) = (lake.formation.corners(pose), lake.formation.corners(snug))
  prove every corner in lake.formation.corners(known) {
    every eel in 0..4 {
      if corner.distance_squared(ends[eel]) <= 600 * 600 {
        corner.distance_squared(starts[eel]) <= 2100 * 2100
      }
    }
  } by {
    triangle(corner, ends[eel], starts[eel])
  }
}

proof fn triangle(a: Point, b: Point, c: Point) {
  require a.distance_squared(b) <= 600 * 600 and c.distance_squared(b) <= 1500 * 1500
  claim a.distance_squared(c) <= 2100 * 2100

  lengths_add_up(b.x - a.x, b.y - a.y, c.x - b.x, c.y - b.y)
}

proof fn lengths_add_up(x: Int, y: Int, u: Int, v: Int) {
  require x * x + y * y <= 600 * 600 and u * u + v * v <= 1500 * 1500
  claim (x + u) * (x + u) + (y + v) * (y + v) <= 2100 * 2100

  prove (5 * x - 2 * u) * (5 * x - 2 * u) >= 0 and (5 * y - 2 * v) * (5 * y - 2 * v) >= 0
}
