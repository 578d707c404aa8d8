import ../geometry/plane { vector }

fn touch(at: Vector) -> Touch { Touch { id: 1, at, pixel: 10.0 } }

// Drags one eel to a place, and doesn't let go.
fn carry(edit round: Round, eel: Eel, to: Vector) {
  round.press(touch(round.school.corner(eel)))
  round.move(Coast.of(round.logbook.lake.shore), touch(to))
}

fn let_go(edit round: Round) -> Bool {
  round.lift(1) is some(move) and round.play(Coast.of(round.logbook.lake.shore), move)
}

test "a fit counts when it's let go, not while it's held, and comes back after a reload" {
  var round = Round(Place.stop(:manta), Journal {})
  kite = School { formation: :kite, pose: round.logbook.entries[2].pose }
  carry(edit round, 0, kite.corner(0))
  expect not let_go(edit round)
  carry(edit round, 2, kite.corner(2))
  expect not round.play(Coast.of(round.logbook.lake.shore), :let_go)
  expect let_go(edit round) and round.verdict == :charted(2) and round.school == kite
  expect round.reloaded(Journal {})?.logbook.finds() == [kite.pose]
}
