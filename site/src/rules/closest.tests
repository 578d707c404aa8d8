import ../samples { canal, upright_square }

test "the distance between two fits is the same from either, though one way may be shorter" {
  // The small square's corners are all within 113 cm of the large one's corner at (2 m, 2 m).
  (large, small) = (upright_square(0, side: 4000), upright_square(2000, y: 2000, side: 1600))
  expect distance_squared(:square, large, small) == 2 * 3200 * 3200
  expect distance_squared(:square, small, large) == 2 * 3200 * 3200
}

test "a known fit is close up to 210 cm away" {
  logbook = Logbook(canal(), [upright_square(0)])
  expect closest_known(logbook, upright_square(2100)) == 0
  expect closest_known(logbook, upright_square(2101)) is none
  expect closest_known(Logbook(canal(), []), upright_square(0)) is none
}

test "of two known fits the closer is taken, and in a tie the one that was known first" {
  logbook = Logbook(canal(), [upright_square(1000), upright_square(-1000)])
  expect [-1, 0, 1].filter_map(x => closest_known(logbook, upright_square(x))) == [1, 0, 0]
}
