import ../samples { canal, upright_square }

test "a hint is for the nearest fit that's left" {
  (left, right) = (upright_square(-2000), upright_square(2000))
  var logbook = Logbook(canal(), [left, right])
  expect first_hint(logbook, upright_square(500))?.pose == right
  _ = logbook.restore(right)
  expect first_hint(logbook, upright_square(500))?.pose == left
  _ = logbook.restore(left)
  expect first_hint(logbook, upright_square(500)) is none
}
