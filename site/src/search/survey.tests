import math { tau }
import ../geometry/plane { distance, heading, vector, vector_to }
import ../lakes/generator { generate_shore }
import ../rules/formation { built_in }
import ../rules/measures { are_same_fit }
import ../samples { dart, lake_of, parallelogram, wedge }

fn is_advertised(logbook: Logbook, pose: Pose, within: Int) -> Bool {
  formation = logbook.lake.formation
  logbook.entries.any(entry => formation.corners(pose).all(corner => {
    formation.corners(entry.pose).any(it => it.is_within(within, corner))
  }))
}

test "an ellipse has one square, whose half side is ab / √(a² + b²)" {
  points = List.filled_by(240, i => heading(tau * F64(i) / 240.0).times(vector(4000.0, 3000.0)))
  logbook = survey(Lake { ..lake_of([(0, 0), (0, 0), (0, 0)]), shore: Coast(points).to_shore() })
  expect logbook.entries.size == 1
  expect is_advertised(logbook, Pose { x: 0, y: 0, step_x: 2400, step_y: 0 }, 3)
}

test "an acute triangle has three squares, a right one has two, and an obtuse one has one" {
  (peak, count) = each(((500, -4000), 3), ((-4000, -3000), 2), ((-1000, 200), 1))
  expect survey(lake_of([(-4000, 3000), (4000, 3000), peak])).entries.size == count
}

test "a square that's too small isn't advertised" {
  expect survey(lake_of([(-4000, 0), (4000, 0), (0, 1500)])).entries.is_empty()
}

test "a formation that's planted in a star of spikes is found" {
  formation = each(built_in + [wedge(), parallelogram()])
  pose = Pose { x: 300, y: -200, step_x: 1000, step_y: 450 }
  var points = List<(Int, Int)>()
  corners = formation.corners(pose)
  for i, corner in corners {
    next = corners[(i + 1) % 4]
    points.push((corner.x, corner.y))
    points.push(((corner.x + next.x) / 5, (corner.y + next.y) / 5))
  }

  expect is_advertised(survey(lake_of(points, formation: formation)), pose, 150)
}

// A slow search that shares no step with the survey. It tries neighboring corners, not opposite
// ones, measures each gap exactly, and does no settling.
fn snug_poses(lake: Lake) -> List<Pose> {
  coast = Coast.of(lake.shore)
  spots = coast.spaced(360)
  var poses = List<Pose>()
  for first in spots {
    for second in spots {
      pose = Placement.through(lake.formation, (0, first), (1, second)).to_pose() else continue
      if (Lake { ..lake, reach: 3, minimum_size: lake.minimum_size + 20 }).fits(pose) {
        poses.push(pose)
      }
    }
  }

  poses
}

test "the survey misses nothing that a slow search finds" {
  set_time_limit(120s)
  (seed, formation) = each(
    (1, Formation.square),
    (2, Formation.square),
    (3, Formation.kite),
    (4, wedge()),
    (5, dart()),
  )
  lake = Lake { shore: generate_shore(seed, 4), formation, reach: 15, minimum_size: 150 }
  logbook = survey(lake)
  poses = snug_poses(lake)
  expect not poses.is_empty()
  for pose in poses {
    expect logbook.entries.any(it => are_same_fit(formation, it.pose, pose))
  }
}
