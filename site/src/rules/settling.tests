import ../samples { canal, lake_of, upright_square }

test "the way from one pose to another is straight" {
  to = Pose { x: 640, y: -320, step_x: 1064, step_y: 128 }
  expect [0, 8, 32].map(stroke => on_the_way(upright_square(0), to, stroke))
    == [upright_square(0), Pose { x: 160, y: -80, step_x: 1016, step_y: 32 }, to]
}

test "a fit can settle up to 150 cm along a canal" {
  expect can_settle(canal(), upright_square(-700), upright_square(800))
  expect not can_settle(canal(), upright_square(-700), upright_square(801))
}

test "a fit can't settle if an eel would have to cross an inlet" {
  // The inlet is 40 cm wide, so in its mouth an eel is 20 cm from the shore.
  lake = lake_of([
    (-4000, -1000), (1300, -1000), (1300, -2000), (1700, -2000), (1700, -1000), (4000, -1000),
    (4000, 1000), (-4000, 1000),
  ])

  (from, to) = (upright_square(0), upright_square(1000))
  expect lake.fits(from) and lake.fits(to) and not can_settle(lake, from, to)
  expect can_settle(Lake { ..lake, reach: 20 }, from, to)
}
