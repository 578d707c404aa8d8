// Which fit a round takes the eels for, on real lakes, and what the page then says.
import ../lakes/journal { Journal, Page }
import ../lakes/place { Place }
import ../rules/formation { Pose }
import ../rules/naming { namings }
import ../samples { poses_on }
import ./round { Round, is_on, let_go_at, pose_of, score }

// Opens Manta from a journal that has its six kites, and any other finds.
fn finished_manta(others: List<Pose> = []) -> Round {
  place = Place.stop(:manta)
  var journal = Journal {}
  journal.pages[place.code()] = Page { finds: place.chart().entries.map(it => it.pose) + others }
  Round(place, journal)
}

test "edging 61 cm along an advertised square finds that square, and only once" {
  var round = Round(Place.stop(:kraken), Journal {})
  edged = pose_of(-2761, -831, -1080, -103)
  expect let_go_at(edit round, edged) == "You found a square! 6 more to go."
  expect score(round) == (1, 7) and round.school.pose == pose_of(-2797, -1091, -998, -337)
  expect let_go_at(edit round, edged)
    == "That's too like a square you've already found to count again."
  expect score(round) == (1, 7) and round.school.pose == edged
}

test "each of The Kraken's squares counts, though two are only 127 cm apart" {
  var round = Round(Place.stop(:kraken), Journal {})
  for at, entry in copy round.logbook.entries {
    expect let_go_at(edit round, entry.pose).starts_with("You found a square!")
    expect score(round) == (at + 1, 7)
  }
}

test "edging along a kite that's been found scores nothing" {
  var round = finished_manta()

  // These are 138, 74, 206 and 73 cm from the closest find.
  for pose in [
    pose_of(-901, 43, 1034, 997), pose_of(-728, 346, 1165, 1094), pose_of(-1084, -259, 923, 886),
    pose_of(-656, 546, 1432, 921),
  ] {
    expect let_go_at(edit round, pose)
      == "That's too like a kite you've already found to count again."
    expect score(round) == (6, 6) and round.school.pose == pose
  }
}

test "a seventh kite doesn't complete Manta again" {
  var round = finished_manta()

  // This is 249 cm from the closest find.
  expect let_go_at(edit round, pose_of(-882, -1043, 272, 1011))
    == "You found a kite that wasn't on the chart! That's one more than the lake promised."
  expect score(round) == (7, 7)
}

test "a square that's 308 cm from the advertised one raises the total, but its neighbor doesn't" {
  var round = Round(Place.stop(:nursery), Journal {})
  expect let_go_at(edit round, pose_of(767, 1728, -535, 2079))
    == "You found a square that wasn't on the chart! 1 more to go."
  expect score(round) == (1, 2)
  expect let_go_at(edit round, pose_of(1135, 1358, 2293, 603))
    == "That's too like a square you've already found to count again."
  expect score(round) == (1, 2)
}

test "a square that's 170 cm from the advertised one is taken for it" {
  var round = Round(Place.stop(:mussels), Journal {})
  expect let_go_at(edit round, pose_of(-970, -542, -1746, -933))
    == "You found a square! That completes the lake."
  expect score(round) == (1, 1)

  // Each eel takes the corner that's nearest to it.
  expect namings(:square, pose_of(38, 101, 1014, -2117)).has(round.school.pose)
}

test "a saved find stays, though it's within 210 cm of another" {
  round = finished_manta(others: [pose_of(-901, 43, 1034, 997)])
  expect score(round) == (7, 7)
  expect round.reloaded(Journal {})?.logbook == round.logbook
}

// Two diamonds of `wild.diamond.7` that are close together. The second is the first in the logbook.
const near_diamond = [(-172, -2252), (750, 392), (-1336, 2260), (-2258, -384)]
const other_diamond = [(-530, -2331), (718, 607), (-1514, 2889), (-2762, -49)]

test "a near miss goes to the nearer of two diamonds, once, and the other can still be found" {
  var round = Round(Place.wild(7, :diamond), Journal {})
  miss = poses_on(:diamond, [(-181, -2149), (777, 497), (-1297, 2399), (-2255, -247)])[0]
  _ = let_go_at(edit round, miss)
  expect score(round) == (1, 8) and is_on(round, near_diamond)
  _ = let_go_at(edit round, miss)
  expect score(round) == (1, 8) and round.school.pose == miss
  _ = let_go_at(edit round, poses_on(:diamond, other_diamond)[0])
  expect score(round) == (2, 8) and is_on(round, other_diamond)
}

test "a fit that's within 60 cm of two diamonds is taken for the nearer" {
  var round = Round(Place.wild(7, :diamond), Journal {})
  fit = poses_on(:diamond, [(-1320, 2412), (-2325, -272), (-234, -2232), (771, 452)])[0]
  _ = let_go_at(edit round, fit)
  expect score(round) == (1, 8) and is_on(round, near_diamond[2..] + near_diamond[..2])
}
