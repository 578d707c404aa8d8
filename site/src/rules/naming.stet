// The ways in which the eels can share out the same four corners.
import ./formation {
  Eel, Formation, Pose, formations_keep_their_shape, pegs, two_corners_decide_a_pose,
}
import ./lake { Lake }

// Two poses have the same four corners, in any order.
pub spec fn is_renaming(formation: Formation, one: Pose, other: Pose) -> Bool {
  (every corner in formation.corners(one) { formation.corners(other).has(corner) })
    and every corner in formation.corners(other) { formation.corners(one).has(corner) }
}

pub fn namings(formation: Formation, pose: Pose) -> List<Pose> {
  claim every other: Pose { result.has(other) == is_renaming(formation, pose, other) }

  half_turn = Pose { ..pose, step_x: -pose.step_x, step_y: -pose.step_y }
  match formation {
    :square => [pose, quarter_turn(pose), half_turn, quarter_turn(half_turn)]
    :rectangle | :diamond => [pose, half_turn]
    :trapezoid | :kite => [pose]
    :own(_) => searched_namings(formation, pose)
  }
}

// A shape needn't turn onto itself about the paper's middle, so the first two eels try every pair
// of corners.
fn searched_namings(formation: Formation, pose: Pose) -> List<Pose> {
  claim every other: Pose { result.has(other) == is_renaming(formation, pose, other) }

  corners = formation.corners(pose)
  var found = List<Pose>()
  for pair in 0..16 {
    invariant found.size <= pair
    invariant every other in found { is_renaming(formation, pose, other) }
    invariant every done in 0..pair {
      if naming_from(formation, pose, done / 4, done % 4) is some(other) { found.has(other) }
    }

    if naming_from(formation, pose, pair / 4, pair % 4) is some(other) { found.push(other) }
  }

  prove every other: Pose {
    if is_renaming(formation, pose, other) { found.has(other) }
  } by {
    others = formation.corners(other)
    prove corners.has(others[0]) and corners.has(others[1])
    if corners.find(others[0]) is some(first) and corners.find(others[1]) is some(second) {
      two_corners_decide_a_pose(formation, other)
      pair = 4 * first + second
      prove naming_from(formation, pose, pair / 4, pair % 4) == other
    }
  }

  found
}

// The naming in which the first two eels take these corners, if there's one.
fn naming_from(formation: Formation, pose: Pose, first: Eel, second: Eel) -> Pose? {
  corners = formation.corners(pose)
  other = try formation.pose_through(corners[first], corners[second])
  others = formation.corners(other)
  if corners.all(it => others.has(it)) and others.all(it => corners.has(it)) { other } else { none }
}

fn quarter_turn(pose: Pose) -> Pose { Pose { ..pose, step_x: -pose.step_y, step_y: pose.step_x } }

// One naming that stands for them all. It's the one whose step points furthest to the right.
pub fn usual_naming(formation: Formation, pose: Pose) -> Pose {
  claim is_renaming(formation, pose, result)

  namings(formation, pose).max_by(it => (it.step_x, it.step_y, it.x, it.y))
    else panic("a pose names itself")
}

// The naming of a fit that's nearest to another pose's.
pub fn naming_like(formation: Formation, fit: Pose, like: Pose) -> Pose {
  claim is_renaming(formation, fit, result)

  nearest = namings(formation, fit).max_by(it => it.step_x * like.step_x + it.step_y * like.step_y)
  nearest else panic("a pose names itself")
}

pub proof fn renamings_have_one_usual_naming(formation: Formation, pose: Pose, renamed: Pose) {
  require is_renaming(formation, pose, renamed)
  claim usual_naming(formation, renamed) == usual_naming(formation, pose)

  prove namings(formation, pose).has(renamed)
}

pub proof fn renamings_fit_alike(lake: Lake, pose: Pose, renamed: Pose) {
  require is_renaming(lake.formation, pose, renamed)
  claim lake.fits(renamed) == lake.fits(pose)

  renamings_are_one_size(lake.formation, pose, renamed)
  prove lake.formation.corners(renamed).all(corner => lake.can_rest_at(corner))
    == lake.formation.corners(pose).all(corner => lake.can_rest_at(corner))
}

proof fn renamings_are_one_size(formation: Formation, pose: Pose, renamed: Pose) {
  require is_renaming(formation, pose, renamed)
  claim formation.size_squared(renamed) == formation.size_squared(pose)

  renaming_is_no_larger(formation, pose, renamed)
  renaming_is_no_larger(formation, renamed, pose)
  prove every eel in 0..4 {
    formation.corners(pose)[eel].distance_squared(formation.corners(pose)[(eel + 1) % 4])
      == formation.corners(renamed)[eel].distance_squared(formation.corners(renamed)[(eel + 1) % 4])
  } by {
    formations_keep_their_shape(formation, pose, eel, (eel + 1) % 4)
    formations_keep_their_shape(formation, renamed, eel, (eel + 1) % 4)
  }
}

spec fn scale(pose: Pose) -> Int { pose.step_x * pose.step_x + pose.step_y * pose.step_y }

spec fn span(formation: Formation, pair: (Eel, Eel)) -> Int {
  opaque

  pegs(formation)[pair.0].distance_squared(pegs(formation)[pair.1])
}

spec fn widest_pair(formation: Formation) -> (Eel, Eel) {
  wider(
    formation,
    wider(formation, widest_from(formation, 0), widest_from(formation, 1)),
    wider(formation, widest_from(formation, 2), widest_from(formation, 3)),
  )
}

spec fn widest_from(formation: Formation, eel: Eel) -> (Eel, Eel) {
  wider(formation, wider(formation, (eel, 0), (eel, 1)), wider(formation, (eel, 2), (eel, 3)))
}

spec fn wider(formation: Formation, one: (Eel, Eel), other: (Eel, Eel)) -> (Eel, Eel) {
  opaque

  claim span(formation, result) == max(span(formation, one), span(formation, other))

  if span(formation, one) >= span(formation, other) { one } else { other }
}

// The two eels that are furthest apart in a renaming are on two of the pose's corners.
proof fn renaming_is_no_larger(formation: Formation, pose: Pose, renamed: Pose) {
  require is_renaming(formation, pose, renamed)
  claim scale(renamed) <= scale(pose)

  (one, other) = widest_pair(formation)
  (corners, others) = (formation.corners(pose), formation.corners(renamed))
  prove span(formation, (0, 1)) > 0
  if corners.find(others[one]) is some(i) and corners.find(others[other]) is some(j) {
    formations_keep_their_shape(formation, renamed, one, other)
    formations_keep_their_shape(formation, pose, i, j)
    prove span(formation, (i, j)) <= span(formation, (one, other))

    cancel(span(formation, (one, other)), scale(renamed), span(formation, (i, j)), scale(pose))
  }
}

proof fn cancel(widest: Int, small: Int, width: Int, large: Int) {
  require widest * small == width * large and width <= widest and widest > 0 and large >= 0
  claim small <= large
}
