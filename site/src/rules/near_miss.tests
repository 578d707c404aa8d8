import ../samples { canal, upright_square }

test "where the reach is 15 cm, a near miss is from 16 to 25 cm by the panel's figures" {
  misses = [0, 150, 151, 250, 251].map(y => is_near_miss(canal(), upright_square(0, y: y)))
  expect misses == [false, false, true, true, false]
}

test "one eel that's further off spoils a near miss" {
  // Coral and Sky are on the shore. Fern and Iris are 25 cm away, and then Fern is 26.
  tilted = Pose { x: 0, y: 0, step_x: 1125, step_y: -125 }
  expect is_near_miss(canal(), tilted) and not is_near_miss(canal(), Pose { ..tilted, y: -1 })
}

test "eels that all rest aren't a near miss, even if they're too small to count" {
  expect not is_near_miss(canal(height: 1400), upright_square(0, side: 1400))
  expect is_near_miss(canal(height: 1400), upright_square(0, y: 200, side: 1400))
}
