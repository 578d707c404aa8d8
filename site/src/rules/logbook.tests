import ../samples { canal, upright_square }

// The same square, with each eel moved on to the next corner.
fn quarter_turn(pose: Pose) -> Pose { Pose { ..pose, step_x: -pose.step_y, step_y: pose.step_x } }

test "only the proposals that fit are advertised, and each of them once" {
  (left, right) = (upright_square(-2000), upright_square(2000))
  miss = upright_square(0, y: 400)
  logbook = Logbook(canal(), [left, miss, quarter_turn(left), upright_square(-1900), right])
  expect logbook.entries.map(it => it.pose) == [left, right]
}

test "a square is counted once, whichever eel takes which corner" {
  var pose = upright_square(0)
  var logbook = Logbook(canal(), [upright_square(-2000), pose])
  expect logbook.restore(pose) == :charted(1)
  for _ in 0..4 {
    pose = quarter_turn(pose)
    expect logbook.restore(pose) == :repeat(1)
  }

  expect logbook.found_count() == 1 and not logbook.is_complete()
}

test "a fit that nobody advertised counts too, and adds to the total" {
  var logbook = Logbook(canal(), [upright_square(0)])
  expect logbook.restore(upright_square(2000)) == :uncharted(1)
  expect logbook.found_count() == 1 and logbook.entries.size == 2
}

test "a square has to move more than 60 cm to be another" {
  var logbook = Logbook(canal(), [upright_square(0)])
  expect logbook.restore(upright_square(0)) == :charted(0)
  expect logbook.restore(upright_square(600)) == :repeat(0)
  expect logbook.restore(upright_square(601)) == :uncharted(1)
}

test "a pose halfway between two fits can't claim them both" {
  var logbook = Logbook(canal(), [upright_square(-500), upright_square(500)])
  expect logbook.restore(upright_square(0)) == :charted(0)
  expect logbook.restore(quarter_turn(upright_square(0))) == :repeat(0)
  expect logbook.restore(upright_square(500)) == :charted(1)
  expect logbook.is_complete()
}

test "the logbook takes no pose that's outside the band, however like an entry it is" {
  var logbook = Logbook(canal(), [upright_square(0)])
  expect logbook.restore(upright_square(0, y: 151)) == :no_fit
}

test "a lake with no known fits isn't complete" { expect not Logbook(canal(), []).is_complete() }
