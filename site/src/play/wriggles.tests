// When a round's eels wriggle, and where that leaves them.
import ../geometry/coast { Coast }
import ../geometry/plane { vector }
import ../lakes/journal { Journal }
import ../lakes/place { Place }
import ../rules/near_miss { is_near_miss }
import ../samples { poses_on }
import ./round { Move, Round, at_a_near_miss, is_on, let_go, let_go_at, put, score, touch }
import ./school { School }

test "only letting go sets off a wriggle, whatever else leaves the eels on a near miss" {
  var round = at_a_near_miss()
  coast = Coast.of(round.logbook.lake.shore)
  move = each(Move.nudge(vector(-10.0, 0.0)), Move.twist(vector(0.999, 0.0)), Move.toggle_pin(1))
  expect not round.play(coast, move) and is_near_miss(round.logbook.lake, round.school.pose)
  expect round.play(coast, :let_go) and score(round) == (1, 3)
}

test "eels that regroup on a near miss wait for a tap on the water" {
  var round = Round(Place.wild(1002, :square), Journal {})
  expect not round.play(Coast.of(round.logbook.lake.shore), :regroup)
  expect round.school == School(:square) and is_near_miss(round.logbook.lake, round.school.pose)
  round.press(touch(vector(0.0, 0.0)))
  expect let_go(edit round)
}

test "a near miss doesn't wriggle while it's held, or when a drag is taken back to it" {
  var round = at_a_near_miss()
  (coast, before) = (Coast.of(round.logbook.lake.shore), round.school)
  round.press(touch(vector(0.0, 0.0)))
  expect not round.play(coast, :let_go) and round.school == before
  round.move(coast, touch(vector(900.0, 0.0)))
  round.cancel_gesture()
  expect not let_go(edit round) and round.school == before and score(round) == (0, 3)
}

test "a wriggle takes the pins off, but beside a find the eels keep their places and pins" {
  var round = at_a_near_miss()
  coast = Coast.of(round.logbook.lake.shore)
  expect not round.play(coast, :toggle_pin(1))
  pinned = round.school
  expect pinned.is_pinned(1) and round.play(coast, :let_go) and round.school.pins == :loose
  put(edit round, pinned)
  expect not round.play(coast, :let_go) and round.school == pinned
  expect round.verdict() is some(:no_fit)
}

// A lake, where the eels are let go, the panel's figures there, and the fit that they end on.
const near_misses = [
  (
    "nursery",
    [(2666, 1108), (-992, 3796), (-3680, 138), (-22, -2550)],
    [3, 12, 21, 32],
    [(2557, 1271), (-1007, 3665), (-3401, 101), (163, -2293)],
  ),
  (
    "crystal",
    [(-3967, 2030), (-1371, -2071), (3413, -1252), (817, 2849)],
    [11, 4, 17, 25],
    [(-3890, 1819), (-1376, -2132), (3238, -1331), (724, 2620)],
  ),
  (
    "kraken",
    [(3014, -2964), (2350, -772), (158, -1436), (822, -3628)],
    [16, 15, 19, 13],
    [(2818, -3005), (2152, -851), (-2, -1517), (664, -3671)],
  ),
  (
    "wild.shape.6.20246415",
    [(-1641, 3873), (891, 2321), (-661, -211), (1912, 2566)],
    [14, 14, 4, 22],
    [(-1582, 3705), (882, 2129), (-694, -335), (1892, 2351)],
  ),
]

test "a near miss ends with each eel on its corner of the fit, and stays put the second time" {
  (code, miss, gaps, fit) = each(near_misses)
  var round = Round(Place.from_code(code) else panic("no such lake"), Journal {})
  lake = round.logbook.lake
  pose = poses_on(lake.formation, miss)[0]
  expect lake.formation.corners(pose).map(it => lake.shore.gap_in_centimeters(it)) == gaps
  expect let_go_at(edit round, pose).starts_with("You found a {lake.formation.name()}!")
  expect is_on(round, fit)
  expect let_go_at(edit round, pose).starts_with("Get all four eels onto the shore.")
  expect round.school.pose == pose and score(round).0 == 1
}
