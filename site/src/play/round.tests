import ../geometry/plane { distance, vector }
import ../lakes/journal { Page }
import ../rules/formation { Pose }
import ../rules/naming { namings }
import ../rules/near_miss { is_near_miss }
import ../samples { dart, made, parallelogram, places, poses_on, wedge }
import ./coach { advice }

fn touch(at: Vector) -> Touch { Touch { id: 1, at, pixel: 10.0 } }

// Drags one eel to a place, and doesn't let go.
fn carry(edit round: Round, eel: Eel, to: Vector) {
  round.press(touch(round.school.corner(eel)))
  round.move(Coast.of(round.logbook.lake.shore), touch(to))
}

fn let_go(edit round: Round) -> Bool {
  round.lift(1) is some(move) and round.play(Coast.of(round.logbook.lake.shore), move)
}

test "a fit counts when it's let go, not while it's held, and comes back after a reload" {
  var round = Round(Place.stop(:manta), Journal {})
  kite = School { formation: :kite, pose: round.logbook.entries[2].pose }
  carry(edit round, 0, kite.corner(0))
  expect not let_go(edit round)
  carry(edit round, 2, kite.corner(2))
  expect not round.play(Coast.of(round.logbook.lake.shore), :let_go)
  expect let_go(edit round) and round.verdict == :charted(2) and round.school == kite
  expect round.reloaded(Journal {})?.logbook.finds() == [kite.pose]
}

fn pose_of(x: Int, y: Int, step_x: Int, step_y: Int) -> Pose { Pose { x, y, step_x, step_y } }

// Lets go on an exact pose, as no pointer could, and returns what the page then says.
fn let_go_at(edit round: Round, pose: Pose) -> Text {
  round.verdict = :no_fit
  round.school = School { formation: round.school.formation, pose }
  _ = round.play(Coast.of(round.logbook.lake.shore), :let_go)
  advice(round.logbook, round.school, round.verdict, round.hint(), round.grip)
}

fn score(round: Round) -> (Int, Int) { (round.logbook.found_count(), round.logbook.entries.size) }

// Opens Manta from a journal that has its six kites, and any other finds.
fn finished_manta(others: List<Pose> = []) -> Round {
  place = Place.stop(:manta)
  var journal = Journal {}
  journal.pages[place.code()] = Page { finds: place.chart().entries.map(it => it.pose) + others }
  Round(place, journal)
}

test "edging 61 cm along an advertised square finds that square, and only once" {
  var round = Round(Place.stop(:kraken), Journal {})
  edged = pose_of(-2761, -831, -1080, -103)
  expect let_go_at(edit round, edged) == "You found a square! 6 more to go."
  expect score(round) == (1, 7) and round.school.pose == pose_of(-2797, -1091, -998, -337)
  expect let_go_at(edit round, edged)
    == "That's too like a square you've already found to count again."
  expect score(round) == (1, 7) and round.school.pose == edged
}

test "each of The Kraken's squares counts, though two are only 127 cm apart" {
  var round = Round(Place.stop(:kraken), Journal {})
  for at, entry in copy round.logbook.entries {
    expect let_go_at(edit round, entry.pose).starts_with("You found a square!")
    expect score(round) == (at + 1, 7)
  }
}

test "edging along a kite that's been found scores nothing" {
  var round = finished_manta()

  // These are 138, 74, 206 and 73 cm from the closest find.
  for pose in [
    pose_of(-901, 43, 1034, 997), pose_of(-728, 346, 1165, 1094), pose_of(-1084, -259, 923, 886),
    pose_of(-656, 546, 1432, 921),
  ] {
    expect let_go_at(edit round, pose)
      == "That's too like a kite you've already found to count again."
    expect score(round) == (6, 6) and round.school.pose == pose
  }
}

test "a seventh kite doesn't complete Manta again" {
  var round = finished_manta()

  // This is 249 cm from the closest find.
  expect let_go_at(edit round, pose_of(-882, -1043, 272, 1011))
    == "You found a kite that wasn't on the chart! That's one more than the lake promised."
  expect score(round) == (7, 7)
}

test "a square that's 308 cm from the advertised one raises the total, but its neighbor doesn't" {
  var round = Round(Place.stop(:nursery), Journal {})
  expect let_go_at(edit round, pose_of(767, 1728, -535, 2079))
    == "You found a square that wasn't on the chart! 1 more to go."
  expect score(round) == (1, 2)
  expect let_go_at(edit round, pose_of(1135, 1358, 2293, 603))
    == "That's too like a square you've already found to count again."
  expect score(round) == (1, 2)
}

test "a square that's 170 cm from the advertised one is taken for it" {
  var round = Round(Place.stop(:mussels), Journal {})
  expect let_go_at(edit round, pose_of(-970, -542, -1746, -933))
    == "You found a square! That completes the lake."
  expect score(round) == (1, 1)

  // Each eel takes the corner that's nearest to it.
  expect namings(:square, pose_of(38, 101, 1014, -2117)).has(round.school.pose)
}

test "a saved find stays, though it's within 210 cm of another" {
  round = finished_manta(others: [pose_of(-901, 43, 1034, 997)])
  expect score(round) == (7, 7)
  expect round.reloaded(Journal {})?.logbook == round.logbook
}

test "a shape and its mirror image each fit their own corners, and keep their own finds" {
  mirrored = made([(0, 0), (-2, 0), (-1, 1), (0, 1)])
  fits = [
    (wedge(), mirrored, [(2602, -1629), (-2224, 3183), (-2217, -1636), (196, -4042)]),
    (mirrored, wedge(), [(-2197, -1605), (2671, 2733), (2406, -1870), (-28, -4039)]),
  ]

  var journal = Journal {}
  for (shape, other, corners) in fits {
    var round = Round(Place.wild(4, shape), journal)
    (found, total) = score(round)
    expect found == 0 and poses_on(other, corners).is_empty()
    expect let_go_at(edit round, poses_on(shape, corners)[0]).starts_with("You found a shape!")
    expect score(round) == (1, total)
    journal.write(round.place, round.logbook)
  }

  for (shape, _, _) in fits { expect score(Round(Place.wild(4, shape), journal)).0 == 1 }
}

test "a parallelogram counts once, though the eels turn half way round" {
  var round = Round(Place.wild(6, parallelogram()), Journal {})
  poses = poses_on(parallelogram(), [(-2820, -698), (-612, -200), (243, 1153), (-1965, 655)])
  (first, total) = (each(0, 1), score(round).1)
  expect let_go_at(edit round, poses[first]).starts_with("You found a shape!")
  expect let_go_at(edit round, poses[1 - first]).starts_with("You've already found this shape.")
  expect score(round) == (1, total)
  expect score(Round(Place.wild(4, parallelogram()), Journal {})) == (0, 0)
}

test "a dart counts, though two eels that share no side are nearer than the minimum" {
  var round = Round(Place.wild(6, dart()), Journal {})
  pose = poses_on(dart(), [(-694, -336), (1892, 2350), (-1582, 3704), (882, 2128)])[0]
  expect let_go_at(edit round, pose).starts_with("You found a shape!")
  expect 292 <= round.logbook.lake.size_in_centimeters(pose) <= 294
  expect distance(round.school.corner(1), round.school.corner(3)).is_near(1030.0, 10.0)
}

// Salt Crystal, with the eels at 11, 4, 17 and 25 cm. They haven't been let go there.
fn at_a_near_miss() -> Round {
  var round = Round(Place.stop(:crystal), Journal {})
  round.school.pose = pose_of(-277, 389, 1230, -547)
  round
}

test "only letting go sets off a wriggle, whatever else leaves the eels on a near miss" {
  var round = at_a_near_miss()
  coast = Coast.of(round.logbook.lake.shore)
  move = each(Move.nudge(vector(-10.0, 0.0)), Move.twist(vector(0.999, 0.0)), Move.toggle_pin(1))
  expect not round.play(coast, move) and is_near_miss(round.logbook.lake, round.school.pose)
  expect round.play(coast, :let_go) and score(round) == (1, 3)
}

test "eels that regroup on a near miss wait for a tap on the water" {
  var round = Round(Place.wild(1002, :square), Journal {})
  expect not round.play(Coast.of(round.logbook.lake.shore), :regroup)
  expect round.school == School(:square) and is_near_miss(round.logbook.lake, round.school.pose)
  round.press(touch(vector(0.0, 0.0)))
  expect let_go(edit round)
}

test "a near miss doesn't wriggle while it's held, or when a drag is taken back to it" {
  var round = at_a_near_miss()
  (coast, before) = (Coast.of(round.logbook.lake.shore), round.school)
  round.press(touch(vector(0.0, 0.0)))
  expect not round.play(coast, :let_go) and round.school == before
  round.move(coast, touch(vector(900.0, 0.0)))
  round.cancel_gesture()
  expect not let_go(edit round) and round.school == before and score(round) == (0, 3)
}

type FingerId = Int where 1 <= it <= 3
type Slide = Int where -8 <= it <= 8

// A finger that's off the water goes down, on an eel or between them. One that's on it acts.
type FingerStep = lands_or_lifts(FingerId, on: Eel?) | slides(FingerId, Slide) | takes_back

test "a gesture lasts until its last finger lifts, and a finger that's left drags afresh" (
  steps: List<FingerStep>,
) {
  set_time_limit(120s)
  var round = at_a_near_miss()
  coast = Coast.of(round.logbook.lake.shore)
  var on_water = Map<Int, Touch>(), holding = List<Int>(), was_pinch = false, before = copy round

  // This is what a new gesture would have done, since the last time that one of two fingers lifted.
  var afresh = copy round

  // Every run begins with two fingers down.
  opening: List<FingerStep> = [:lands_or_lifts(1, on: 2), :lands_or_lifts(2, on: none)]
  for step in opening + steps {
    match step {
      :lands_or_lifts(id, on) if not on_water.has(id) => {
        at = if on is some(eel) { round.school.corner(eel) } else { vector(300.0 * F64(id), 0.0) }
        on_water[id] = Touch { id, at, pixel: 10.0 }
        if holding.is_empty() {
          (before, afresh, was_pinch) = (copy round, copy round, false)
        }

        if holding.size == 1 { was_pinch = true }
        if holding.size < 2 { holding.push(id) }
        round.press(on_water[id])
        afresh.press(on_water[id])
      }
      :lands_or_lifts(id, _) => {
        (school, is_last) = (round.school, holding == [id])
        ending = round.lift(id)
        expect round.school == school and (is_last or ending is none)
        if is_last and was_pinch {
          expect ending == if round.verdict == :no_fit { some(Move.let_go) } else { none }
        }

        if ending is some(move) { _ = round.play(coast, move) }
        _ = on_water.swap_remove(id)
        if holding.size == 2 and holding.find(id) is some(at) {
          afresh.grip = none
          afresh.press(on_water[holding[1 - at]])
        }

        holding.retain(it => it != id)
      }
      :slides(id, length) => {
        if not on_water.has(id) { continue }
        on_water[id].at += vector(30.0, 10.0) * F64(length)
        round.move(coast, on_water[id])
        afresh.move(coast, on_water[id])
      }
      :takes_back => {
        round.cancel_gesture()
        expect holding.is_empty() or round.school == before.school
        holding.clear()
      }
    }

    expect (round.grip is none) == holding.is_empty()
    expect holding.is_empty() or (round.logbook == before.logbook and round.school == afresh.school)
  }
}

test "a wriggle takes the pins off, but beside a find the eels keep their places and pins" {
  var round = at_a_near_miss()
  coast = Coast.of(round.logbook.lake.shore)
  expect not round.play(coast, :toggle_pin(1))
  pinned = round.school
  expect pinned.is_pinned(1) and round.play(coast, :let_go) and round.school.pins == :loose
  round.verdict = :no_fit
  round.school = pinned
  expect not round.play(coast, :let_go) and round.school == pinned and round.verdict == :no_fit
}

// A lake, where the eels are let go, the panel's figures there, and the fit that they end on.
const near_misses = [
  (
    "nursery",
    [(2666, 1108), (-992, 3796), (-3680, 138), (-22, -2550)],
    [3, 12, 21, 32],
    [(2557, 1271), (-1007, 3665), (-3401, 101), (163, -2293)],
  ),
  (
    "crystal",
    [(-3967, 2030), (-1371, -2071), (3413, -1252), (817, 2849)],
    [11, 4, 17, 25],
    [(-3890, 1819), (-1376, -2132), (3238, -1331), (724, 2620)],
  ),
  (
    "kraken",
    [(3014, -2964), (2350, -772), (158, -1436), (822, -3628)],
    [16, 15, 19, 13],
    [(2818, -3005), (2152, -851), (-2, -1517), (664, -3671)],
  ),
  (
    "wild.shape.6.20246415",
    [(-1641, 3873), (891, 2321), (-661, -211), (1912, 2566)],
    [14, 14, 4, 22],
    [(-1582, 3705), (882, 2129), (-694, -335), (1892, 2351)],
  ),
]

test "a near miss ends with each eel on its corner of the fit, and stays put the second time" {
  (code, miss, gaps, fit) = each(near_misses)
  var round = Round(Place.from_code(code) else panic("no such lake"), Journal {})
  lake = round.logbook.lake
  pose = poses_on(lake.formation, miss)[0]
  expect lake.formation.corners(pose).map(it => lake.shore.gap_in_centimeters(it)) == gaps
  expect let_go_at(edit round, pose).starts_with("You found a {lake.formation.name()}!")
  expect is_on(round, fit)
  expect let_go_at(edit round, pose).starts_with("Get all four eels onto the shore.")
  expect round.school.pose == pose and score(round).0 == 1
}

// Two diamonds of `wild.diamond.7` that are close together. The second is the first in the logbook.
const near_diamond = [(-172, -2252), (750, 392), (-1336, 2260), (-2258, -384)]
const other_diamond = [(-530, -2331), (718, 607), (-1514, 2889), (-2762, -49)]

fn is_on(round: Round, points: [(Int, Int)]) -> Bool {
  [0, 1, 2, 3].all(eel => distance(round.school.corner(eel), places(points)[eel]) <= 10.0)
}

test "a near miss goes to the nearer of two diamonds, once, and the other can still be found" {
  var round = Round(Place.wild(7, :diamond), Journal {})
  miss = poses_on(:diamond, [(-181, -2149), (777, 497), (-1297, 2399), (-2255, -247)])[0]
  _ = let_go_at(edit round, miss)
  expect score(round) == (1, 8) and is_on(round, near_diamond)
  _ = let_go_at(edit round, miss)
  expect score(round) == (1, 8) and round.school.pose == miss
  _ = let_go_at(edit round, poses_on(:diamond, other_diamond)[0])
  expect score(round) == (2, 8) and is_on(round, other_diamond)
}

test "a fit that's within 60 cm of two diamonds is taken for the nearer" {
  var round = Round(Place.wild(7, :diamond), Journal {})
  fit = poses_on(:diamond, [(-1320, 2412), (-2325, -272), (-234, -2232), (771, 452)])[0]
  _ = let_go_at(edit round, fit)
  expect score(round) == (1, 8) and is_on(round, near_diamond[2..] + near_diamond[..2])
}
