// The ways in which the eels can share out the same four corners.
import ./formation { Formation, Pose }
import ./lake { Lake }

// Two poses have the same four corners, in any order.
pub spec fn is_renaming(formation: Formation, one: Pose, other: Pose) -> Bool {
  (every corner in formation.corners(one) { formation.corners(other).has(corner) })
    and every corner in formation.corners(other) { formation.corners(one).has(corner) }
}

pub fn namings(formation: Formation, pose: Pose) -> List<Pose> {
  claim every other: Pose { result.has(other) == is_renaming(formation, pose, other) }

  half_turn = Pose { ..pose, step_x: -pose.step_x, step_y: -pose.step_y }
  match formation {
    :square => [pose, quarter_turn(pose), half_turn, quarter_turn(half_turn)]
    :rectangle | :diamond => [pose, half_turn]
    :trapezoid | :kite => [pose]
    :own(_) => searched_namings(formation, pose)
  }
}

// A shape needn't turn onto itself about the paper's middle, so the first two eels try every pair
// of corners.
fn searched_namings(formation: Formation, pose: Pose) -> List<Pose> {
  corners = formation.corners(pose)
  var found = List<Pose>()
  for first in corners {
    for second in corners {
      other = formation.pose_through(first, second) else continue
      others = formation.corners(other)
      if corners.all(it => others.has(it)) and others.all(it => corners.has(it)) {
        found.push(other)
      }
    }
  }

  found
}

fn quarter_turn(pose: Pose) -> Pose { Pose { ..pose, step_x: -pose.step_y, step_y: pose.step_x } }

// One naming that stands for them all. It's the one whose step points furthest to the right.
pub fn usual_naming(formation: Formation, pose: Pose) -> Pose {
  claim is_renaming(formation, pose, result)

  namings(formation, pose).max_by(it => (it.step_x, it.step_y)) else panic("a pose names itself")
}

// The naming of a fit that's nearest to another pose's.
pub fn naming_like(formation: Formation, fit: Pose, like: Pose) -> Pose {
  claim is_renaming(formation, fit, result)

  nearest = namings(formation, fit).max_by(it => it.step_x * like.step_x + it.step_y * like.step_y)
  nearest else panic("a pose names itself")
}

pub proof fn renamings_have_one_usual_naming(formation: Formation, pose: Pose, renamed: Pose) {
  require is_renaming(formation, pose, renamed)
  claim usual_naming(formation, renamed) == usual_naming(formation, pose)

  prove namings(formation, pose).has(renamed)
}

pub proof fn renamings_fit_alike(lake: Lake, pose: Pose, renamed: Pose) {
  require is_renaming(lake.formation, pose, renamed)
  claim lake.fits(renamed) == lake.fits(pose)

  renamings_are_one_size(lake.formation, pose, renamed)
  prove lake.is_large_enough(renamed) == lake.is_large_enough(pose)
  prove lake.formation.corners(renamed).all(corner => lake.can_rest_at(corner))
    == lake.formation.corners(pose).all(corner => lake.can_rest_at(corner))
}

proof fn renamings_are_one_size(formation: Formation, pose: Pose, renamed: Pose) {
  require namings(formation, pose).has(renamed)
  claim formation.size_squared(renamed) == formation.size_squared(pose)
}
