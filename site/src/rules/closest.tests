import ../samples { canal, upright_square }

test "the closest known fit is taken up to 210 cm away" {
  logbook = Logbook(canal(), [upright_square(0)])
  expect closest_known(logbook, upright_square(2100)) == 0
  expect closest_known(logbook, upright_square(2101)) is none
  expect closest_known(Logbook(canal(), []), upright_square(0)) is none
}

test "of two known fits the closer is taken, and in a tie the one that was known first" {
  logbook = Logbook(canal(), [upright_square(1000), upright_square(-1000)])
  expect [-1, 0, 1].filter_map(x => closest_known(logbook, upright_square(x))) == [1, 0, 0]
}
