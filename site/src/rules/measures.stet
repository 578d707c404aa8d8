// The two ways to measure how far apart two poses are, and the limits on each, in millimeters.
//
// Their *distance* is the furthest that a corner of either lies from the nearest corner of the
// other, whichever eel is at which. The *swim* from one to the other is the furthest that any eel
// has to go, each to its own corner.
import ./formation { Eel, Formation, Pose }
import ./naming { is_renaming }
import ./point { Point }

// An eel can rest anywhere in a band, so poses within this distance are one and the same fit.
const same_fit_limit = 600

// A fit within this distance of a known one is too like it to add to a lake's total.
pub const too_like_limit = 2100

// The longest swim from a near miss into the band.
pub const wriggle_limit = 600

// The longest swim from a fit to a snugger one.
pub const settling_limit = 1500

pub fn distance_squared(formation: Formation, one: Pose, other: Pose) -> Int {
  claim every limit: Int {
    (result <= limit) == are_within(formation, one, other, limit)
  }

  (ones, others) = (formation.corners(one), formation.corners(other))
  max(furthest_from(ones, others), furthest_from(others, ones))
}

fn furthest_from(corners: [Point; 4], others: [Point; 4]) -> Int {
  claim every limit: Int { (result <= limit) == each_is_near(corners, others, limit) }

  [a, b, c, d] = corners
  max(
    max(nearest_of(a, others), nearest_of(b, others)),
    max(nearest_of(c, others), nearest_of(d, others)),
  )
}

fn nearest_of(corner: Point, others: [Point; 4]) -> Int {
  [a, b, c, d] = others
  min(
    min(corner.distance_squared(a), corner.distance_squared(b)),
    min(corner.distance_squared(c), corner.distance_squared(d)),
  )
}

pub fn are_same_fit(formation: Formation, one: Pose, other: Pose) -> Bool {
  claim result == are_within(formation, one, other, 600 * 600)

  // Most pairs are far apart, and one corner is a quick way to see that.
  limit = same_fit_limit * same_fit_limit
  nearest_of(formation.corners(one)[0], formation.corners(other)) <= limit
    and distance_squared(formation, one, other) <= limit
}

pub spec fn are_too_like(formation: Formation, one: Pose, other: Pose) -> Bool {
  are_within(formation, one, other, 2100 * 2100)
}

spec fn are_within(formation: Formation, one: Pose, other: Pose, limit_squared: Int) -> Bool {
  each_is_near(formation.corners(one), formation.corners(other), limit_squared)
    and each_is_near(formation.corners(other), formation.corners(one), limit_squared)
}

spec fn each_is_near(corners: [Point; 4], others: [Point; 4], limit_squared: Int) -> Bool {
  every corner in corners {
    any other in others { corner.distance_squared(other) <= limit_squared }
  }
}

pub fn swim_squared(formation: Formation, from: Pose, to: Pose) -> Int {
  claim every limit: Int {
    (result <= limit) == every eel in 0..4 {
      formation.corners(from)[eel].distance_squared(formation.corners(to)[eel]) <= limit
    }
  }

  (starts, ends) = (formation.corners(from), formation.corners(to))
  max(
    max(starts[0].distance_squared(ends[0]), starts[1].distance_squared(ends[1])),
    max(starts[2].distance_squared(ends[2]), starts[3].distance_squared(ends[3])),
  )
}

pub fn is_wriggle(formation: Formation, from: Pose, to: Pose) -> Bool {
  claim result == every eel in 0..4 {
    formation.corners(from)[eel].distance_squared(formation.corners(to)[eel]) <= 600 * 600
  }

  claim result == (swim_squared(formation, from, to) <= 600 * 600)

  swim_squared(formation, from, to) <= wriggle_limit * wriggle_limit
}

pub proof fn renamings_are_as_distant(
  formation: Formation,
  known: Pose,
  pose: Pose,
  renamed: Pose,
) {
  require is_renaming(formation, pose, renamed)
  claim distance_squared(formation, known, renamed) == distance_squared(formation, known, pose)
  claim are_same_fit(formation, known, renamed) == are_same_fit(formation, known, pose)
  claim are_too_like(formation, known, renamed) == are_too_like(formation, known, pose)

  order_is_ignored(formation.corners(known), formation.corners(pose), formation.corners(renamed))
}

proof fn order_is_ignored(known: [Point; 4], corners: [Point; 4], renamed: [Point; 4]) {
  require every corner in corners { renamed.has(corner) }
  require every corner in renamed { corners.has(corner) }
  claim every limit: Int {
    each_is_near(known, corners, limit) == each_is_near(known, renamed, limit)
      and each_is_near(corners, known, limit) == each_is_near(renamed, known, limit)
  }
}

// A pose with a corner that's over 60 cm from all of another's is never taken for the same fit.
pub proof fn distant_fits_are_told_apart(formation: Formation, one: Pose, other: Pose, eel: Eel) {
  spec corner = formation.corners(one)[eel]

  require every far in formation.corners(other) { corner.distance_squared(far) > 600 * 600 }

  claim not are_same_fit(formation, one, other) and not are_same_fit(formation, other, one)
}

// Two poses are the same fit if each eel has moved 60 cm or less.
pub proof fn a_wriggle_keeps_the_same_fit(formation: Formation, one: Pose, other: Pose) {
  require every eel in 0..4 {
    formation.corners(one)[eel].distance_squared(formation.corners(other)[eel]) <= 600 * 600
  }

  claim are_same_fit(formation, one, other)
}
