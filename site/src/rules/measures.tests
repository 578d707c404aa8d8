import ../samples { upright_square }

test "the distance between two fits is the same from either, though one way may be shorter" {
  // The small square's corners are all within 113 cm of the large one's corner at (2 m, 2 m).
  (large, small) = (upright_square(0, side: 4000), upright_square(2000, y: 2000, side: 1600))
  expect distance_squared(:square, large, small) == 2 * 3200 * 3200
  expect distance_squared(:square, small, large) == 2 * 3200 * 3200
}

test "squares that share two corners are different squares" {
  expect not are_same_fit(:square, upright_square(-1000), upright_square(1000))
}

test "a wriggle is 60 cm at most, for each eel to its own corner" {
  expect is_wriggle(:square, upright_square(0), upright_square(360, y: 480))
  expect not is_wriggle(:square, upright_square(0), upright_square(360, y: 481))
  expect not is_wriggle(:square, upright_square(0), upright_square(0, side: -2000))
}
