import ../samples { canal, upright_square }

test "a square fits up to the very edge of the reach" {
  expect canal().fits(upright_square(0, y: 150))
  expect not canal().fits(upright_square(0, y: 151))
}

test "three corners aren't enough, whichever eel is the odd one out" {
  lake = canal()
  (step_x, step_y) = each((1100, 100), (-100, 1100), (-1100, -100), (100, -1100))
  pose = Pose { x: 2900, y: 100, step_x, step_y }
  expect lake.formation.corners(pose).count(corner => lake.can_rest_at(corner)) == 3
  expect not lake.fits(pose)
}

test "a square of just the minimum size doesn't exceed it" {
  expect not canal(height: 1500).fits(upright_square(0, side: 1500))
  expect canal(height: 1500).fits(upright_square(0, side: 1502))
}

test "four eels huddled on one spot of shore don't fit" {
  expect not canal().fits(upright_square(0, y: 1000, side: 0))
}

test "a size is rounded up to whole centimeters" {
  sizes = [0, 1500, 1502].map(side => canal().size_in_centimeters(upright_square(0, side: side)))
  expect sizes == [0, 150, 151]
}
