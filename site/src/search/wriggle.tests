import random { Rng }
import ../geometry/plane { heading }
import ../rules/near_miss { is_near_miss }
import ../samples { canal, lake_of, upright_square, voyage_and_shapes }

// How far the eel that goes furthest has to go, in millimeters.
fn length_of(lake: Lake, from: Pose, to: Pose) -> F64 {
  (starts, ends) = (lake.formation.corners(from), lake.formation.corners(to))
  F64([0, 1, 2, 3].map(eel => starts[eel].distance_squared(ends[eel])).sorted()[3]).sqrt()
}

fn wriggle_length(lake: Lake, from: Pose) -> F64? {
  to = try shortest_wriggle(lake, from)
  expect lake.fits(to)
  length_of(lake, from, to)
}

test "eels that are 10 cm outside the band wriggle little further than that" {
  expect wriggle_length(canal(), upright_square(0, y: 250)) is some(length) and length < 130.0
}

test "there's no wriggle where every pose in the band is too small" {
  pose = upright_square(0, y: 60, side: 1480)
  expect wriggle_length(canal(height: 1200), pose) is none
  expect wriggle_length(canal(height: 1204), pose) is not none
}

test "a wriggle may be nearly 60 cm, and no more" {
  // This canal widens, and first has room for a square whose middle is about 78 cm to the right.
  lake = lake_of([(-4000, -550), (4000, -650), (4000, 650), (-4000, 550)])
  expect wriggle_length(lake, upright_square(200, side: 1502)) is some(length) and length <= 600.0
  expect wriggle_length(lake, upright_square(160, side: 1502)) is none
}

fn scatter(edit rng: Rng, furthest: Int) -> Vector {
  heading(F64(rng.below(628)) / 100.0) * F64(rng.below(furthest))
}

// Near misses, each with a fit that's a wriggle away. The fits are found by chance, so they include
// loose and narrow ones that no survey advertises.
fn near_misses(lake: Lake, count: Int) -> List<(Pose, Pose)> {
  (formation, coast) = (lake.formation, Coast.of(lake.shore))
  var rng = random.new(1), pairs = List<(Pose, Pose)>()
  while pairs.size < count {
    first = coast.at(rng.float() * coast.length()).point + scatter(edit rng, 10 * lake.reach)
    third = coast.at(rng.float() * coast.length()).point + scatter(edit rng, 10 * lake.reach)
    fit = Placement.through(formation, (0, first), (2, third)).to_pose() else continue
    if not lake.fits(fit) { continue }
    for _ in 0..10 {
      moved = (first + scatter(edit rng, 600), third + scatter(edit rng, 600))
      miss = Placement.through(formation, (0, moved.0), (2, moved.1)).to_pose() else continue
      if length_of(lake, miss, fit) <= 600.0 and is_near_miss(lake, miss) {
        pairs.push((miss, fit))
      }
    }
  }

  pairs
}

test "a near miss that's a wriggle from a fit is closed, and by about as short a way or shorter" {
  set_time_limit(120s)
  lake = each(voyage_and_shapes())
  for (miss, fit) in near_misses(lake, 60) {
    expect wriggle_length(lake, miss) is some(length)
      and length <= min(length_of(lake, miss, fit) + 30.0, 600.0)
  }
}
