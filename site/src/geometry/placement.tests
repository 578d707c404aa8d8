import ../rules/paper { Layout }
import ../samples { five_and }
import ./plane { distance, vector_to }

test "a placement has the same corners as its pose" (layout: Layout, pose: Pose) {
  placement = Placement.of(pose)
  for formation in five_and(layout) {
    expect placement.corners(formation) == formation.corners(pose).map(it => vector_to(it))
  }

  expect placement.to_pose() == pose
}

test "any two eels decide where the others go" (layout: Layout, pose: Pose, one: Eel, other: Eel) {
  if one == other { return }
  for formation in five_and(layout) {
    corners = Placement.of(pose).corners(formation)
    rebuilt = Placement.through(formation, (one, corners[one]), (other, corners[other]))
    expect rebuilt.to_pose() == pose
  }
}

test "a twist leaves its pivot where it was" {
  square = Placement { middle: vector(0.0, 0.0), step: vector(100.0, 0.0) }
  twisted = square.twisted(vector(0.0, 2.0), square.corner(:square, 0))
  expect twisted.corner(:square, 0) == vector(-100.0, -100.0)
  expect twisted.corner(:square, 1) == vector(-100.0, 300.0)
}

test "a placement that's out of range, or isn't a number, has no pose" {
  step = vector(each(5001.0, F64.nan(), F64.infinity()), 0.0)
  expect Placement { middle: vector(0.0, 0.0), step }.to_pose() is none
}
