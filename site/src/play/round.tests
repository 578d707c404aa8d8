// A round's own tests, and the helpers for the tests beside it that play one.
import ../geometry/plane { distance, vector }
import ../rules/formation { Pose }
import ../samples { places }
import ./coach { advice }

pub fn touch(at: Vector) -> Touch { Touch { id: 1, at, pixel: 10.0 } }

pub fn let_go(edit round: Round) -> Bool {
  round.lift(1) is some(move) and round.play(Coast.of(round.logbook.lake.shore), move)
}

pub fn pose_of(x: Int, y: Int, step_x: Int, step_y: Int) -> Pose { Pose { x, y, step_x, step_y } }

// Puts the eels exactly there, as no pointer could. They're neither held nor judged.
pub fn put(edit round: Round, school: School) {
  round.ruling = none
  round.grip = none
  round.school = school
}

// Lets go on an exact pose, and returns what the page then says.
pub fn let_go_at(edit round: Round, pose: Pose) -> Text {
  put(edit round, School { formation: round.school.formation, pose })
  _ = round.play(Coast.of(round.logbook.lake.shore), :let_go)
  advice(round.logbook, round.school, round.verdict(), round.hint(), round.grip)
}

pub fn score(round: Round) -> (Int, Int) {
  (round.logbook.found_count(), round.logbook.entries.size)
}

pub fn is_on(round: Round, points: [(Int, Int)]) -> Bool {
  [0, 1, 2, 3].all(eel => distance(round.school.corner(eel), places(points)[eel]) <= 10.0)
}

// Salt Crystal, with the eels at 11, 4, 17 and 25 cm. They haven't been let go there.
pub fn at_a_near_miss() -> Round {
  var round = Round(Place.stop(:crystal), Journal {})
  round.school.pose = pose_of(-277, 389, 1230, -547)
  round
}

// Drags one eel to a place, and doesn't let go.
fn carry(edit round: Round, eel: Eel, to: Vector) {
  round.press(touch(round.school.corner(eel)))
  round.move(Coast.of(round.logbook.lake.shore), touch(to))
}

test "a fit counts when it's let go, not while it's held, and comes back after a reload" {
  var round = Round(Place.stop(:manta), Journal {})
  kite = School { formation: :kite, pose: round.logbook.entries[2].pose }
  carry(edit round, 0, kite.corner(0))
  expect not let_go(edit round)
  carry(edit round, 2, kite.corner(2))
  expect not round.play(Coast.of(round.logbook.lake.shore), :let_go)
  expect let_go(edit round) and round.verdict() == Verdict.charted(2) and round.school == kite
  expect round.reloaded(Journal {})?.logbook.finds() == [kite.pose]
}

test "eels that miss are told from eels that haven't been judged, and a tap tries either" {
  var round = Round(Place.stop(:nursery), Journal {})
  for verdict in [none, some(Verdict.no_fit)] {
    expect round.verdict() == verdict
    round.press(touch(vector(0.0, 0.0)))
    expect round.lift(1) == Move.let_go
    expect not round.play(Coast.of(round.logbook.lake.shore), :let_go)
  }

  carry(edit round, 0, vector(-2000.0, -2000.0))
  expect round.verdict() is none
}
