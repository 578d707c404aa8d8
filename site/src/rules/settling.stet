// How far a fit may settle. Whatever it settles onto is taken for it, so this keeps two distant
// fits from being taken for one.
import ./formation { Pose }
import ./lake { Lake }
import ./measures { are_same_fit, are_too_like, settling_limit, swim_squared }
import ./naming { usual_naming }
import ./point { Point }

// The way is checked after each of this many equal strokes, which are about 5 cm long at most.
const strokes = 32
type Stroke = Int where 0 <= it <= strokes

// Whether the swim from one pose to another is short enough, and the eels fit all along the way.
pub fn can_settle(lake: Lake, from: Pose, to: Pose) -> Bool {
  spec starts = lake.formation.corners(from)
  spec ends = lake.formation.corners(to)
  spec is_short = every eel in 0..4 { starts[eel].distance_squared(ends[eel]) <= 1500 * 1500 }
  claim result == (is_short and every stroke in 0..=32 { lake.fits(on_the_way(from, to, stroke)) })
  claim if result { lake.fits(from) and lake.fits(to) }

  if swim_squared(lake.formation, from, to) > settling_limit * settling_limit { return false }
  for stroke in 0..=strokes {
    if not lake.fits(on_the_way(from, to, stroke)) { return false }
  }

  true
}

pub fn on_the_way(from: Pose, to: Pose, stroke: Stroke) -> Pose {
  Pose {
    x: between(from.x, to.x, stroke),
    y: between(from.y, to.y, stroke),
    step_x: between(from.step_x, to.step_x, stroke),
    step_y: between(from.step_y, to.step_y, stroke),
  }
}

fn between(from: Int, to: Int, stroke: Stroke) -> Int {
  claim (32 * result - (32 - stroke) * from - stroke * to).abs() < 32

  from + (to - from) * stroke / strokes
}

// A known fit that the eels settle onto is within 210 cm of where they were let go. That's the 150
// cm of the swim, and then the 60 cm within which two fits are the same.
pub proof fn settling_stays_too_like(lake: Lake, pose: Pose, snug: Pose, known: Pose) {
  spec start = usual_naming(lake.formation, pose)

  require snug == pose or can_settle(lake, start, snug)
  require are_same_fit(lake.formation, known, snug)

  claim are_too_like(lake.formation, known, pose)

  if snug != pose {
    swim_stays_too_like(lake, start, snug, known)
    measures.renamings_are_as_distant(lake.formation, known, pose, start)
  }
}

proof fn swim_stays_too_like(lake: Lake, pose: Pose, snug: Pose, known: Pose) {
  require snug == pose or can_settle(lake, pose, snug)
  require are_same_fit(lake.formation, known, snug)
  claim are_too_like(lake.formation, known, pose)

  (starts, ends) = (lake.formation.corners(pose), lake.formation.corners(snug))
  prove every corner in lake.formation.corners(known) {
    every eel in 0..4 {
      if corner.distance_squared(ends[eel]) <= 600 * 600 {
        corner.distance_squared(starts[eel]) <= 2100 * 2100
      }
    }
  } by {
    triangle(corner, ends[eel], starts[eel])
  }
}

proof fn triangle(a: Point, b: Point, c: Point) {
  require a.distance_squared(b) <= 600 * 600 and c.distance_squared(b) <= 1500 * 1500
  claim a.distance_squared(c) <= 2100 * 2100

  lengths_add_up(b.x - a.x, b.y - a.y, c.x - b.x, c.y - b.y)
}

proof fn lengths_add_up(x: Int, y: Int, u: Int, v: Int) {
  require x * x + y * y <= 600 * 600 and u * u + v * v <= 1500 * 1500
  claim (x + u) * (x + u) + (y + v) * (y + v) <= 2100 * 2100

  prove (5 * x - 2 * u) * (5 * x - 2 * u) >= 0 and (5 * y - 2 * v) * (5 * y - 2 * v) >= 0
}
