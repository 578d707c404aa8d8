// A round with a shape of the player's own.
import ../geometry/plane { distance }
import ../lakes/journal { Journal }
import ../lakes/place { Place }
import ../samples { dart, made, parallelogram, poses_on, wedge }
import ./round { Round, let_go_at, score }

test "a shape and its mirror image each fit their own corners, and keep their own finds" {
  mirrored = made([(0, 0), (-2, 0), (-1, 1), (0, 1)])
  fits = [
    (wedge(), mirrored, [(2602, -1629), (-2224, 3183), (-2217, -1636), (196, -4042)]),
    (mirrored, wedge(), [(-2197, -1605), (2671, 2733), (2406, -1870), (-28, -4039)]),
  ]

  var journal = Journal {}
  for (shape, other, corners) in fits {
    var round = Round(Place.wild(4, shape), journal)
    (found, total) = score(round)
    expect found == 0 and poses_on(other, corners).is_empty()
    expect let_go_at(edit round, poses_on(shape, corners)[0]).starts_with("You found a shape!")
    expect score(round) == (1, total)
    journal.write(round.place, round.logbook)
  }

  for (shape, _, _) in fits { expect score(Round(Place.wild(4, shape), journal)).0 == 1 }
}

test "a parallelogram counts once, though the eels turn half way round" {
  var round = Round(Place.wild(6, parallelogram()), Journal {})
  poses = poses_on(parallelogram(), [(-2820, -698), (-612, -200), (243, 1153), (-1965, 655)])
  (first, total) = (each(0, 1), score(round).1)
  expect let_go_at(edit round, poses[first]).starts_with("You found a shape!")
  expect let_go_at(edit round, poses[1 - first]).starts_with("You've already found this shape.")
  expect score(round) == (1, total)
  expect score(Round(Place.wild(4, parallelogram()), Journal {})) == (0, 0)
}

test "a dart counts, though two eels that share no side are nearer than the minimum" {
  var round = Round(Place.wild(6, dart()), Journal {})
  pose = poses_on(dart(), [(-694, -336), (1892, 2350), (-1582, 3704), (882, 2128)])[0]
  expect let_go_at(edit round, pose).starts_with("You found a shape!")
  expect 292 <= round.logbook.lake.size_in_centimeters(pose) <= 294
  expect distance(round.school.corner(1), round.school.corner(3)).is_near(1030.0, 10.0)
}
