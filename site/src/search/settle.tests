import ../rules/formation { Pose }
import ../samples { shore_of }

test "a square that's a little off settles on the true one" {
  coast = Coast.of(shore_of([(-3000, 3000), (3000, 3000), (0, -3000)]))
  start = Placement { middle: vector(120.0, 1400.0), step: vector(1420.0, 70.0) }
  expect settle(coast, :square, start).to_pose() == Pose { x: 0, y: 1500, step_x: 1500, step_y: 0 }
}

test "a square that fits a canal isn't swept along it" {
  coast = Coast.of(shore_of([(-4000, -1000), (4000, -1000), (4000, 1000), (-4000, 1000)]))
  start = Placement { middle: vector(700.0, 90.0), step: vector(960.0, 0.0) }
  expect settle(coast, :square, start).to_pose() == Pose { x: 700, y: 0, step_x: 1000, step_y: 0 }
}
