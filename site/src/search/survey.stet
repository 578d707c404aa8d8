// Searches a lake for fits. It only proposes them, and the logbook checks each one.
import ../geometry/coast { Coast }
import ../geometry/placement { Placement }
import ../geometry/plane { Vector }
import ../rules/formation { Formation, Pose }
import ../rules/lake { Lake, millimeters }
import ../rules/logbook { Logbook }
import ./settle { settle }
import ./soundings { Soundings }

const stations = 200

// A trial is worth settling if its two free corners miss the shore by less than this, together.
const promising_miss = 320.0

// A fit that only just counts would be miserable to hunt for, so it isn't advertised. It has to be
// within this share of the reach.
const comfortable_share = 0.5

pub fn survey(lake: Lake) -> Logbook {
  coast = Coast.of(lake.shore)
  var fits = List<(F64, Pose)>()
  for trial in promising_trials(lake, coast) {
    placement = settle(coast, lake.formation, trial)
    pose = placement.to_pose() else continue
    worst_gap = placement.corners(lake.formation).map(it => coast.gap(it)).max() else continue
    if worst_gap <= comfortable_share * F64(millimeters(lake.reach)) {
      fits.push((worst_gap, pose))
    }
  }

  // Of several that are the same fit, the logbook keeps the first, so that should be the snuggest.
  fits.sort_by(fit => fit.0)
  Logbook(lake, fits.map(fit => fit.1))
}

// Puts two opposite corners on every pair of stations along the shore, and keeps the trials whose
// other two corners come closer to it than in the trials around them.
fn promising_trials(lake: Lake, coast: Coast) -> List<Placement> {
  spots = coast.spaced(stations)
  misses = misses_between(spots, lake.formation, Soundings(coast))
  var trials = List<Placement>()
  for first in 0..stations {
    for third in 0..stations {
      if misses[first][third] > promising_miss or not is_dip(misses, first, third) { continue }
      trial = spanning(lake.formation, spots[first], spots[third])
      if is_nearly_large_enough(lake, trial) { trials.push(trial) }
    }
  }

  trials
}

fn spanning(formation: Formation, first: Vector, third: Vector) -> Placement {
  Placement.through(formation, (0, first), (2, third))
}

fn misses_between(spots: [Vector], formation: Formation, soundings: Soundings) -> List<List<F64>> {
  spots.map(first => spots.map(third => {
    trial = spanning(formation, first, third)
    soundings.gap(trial.corner(formation, 1)) + soundings.gap(trial.corner(formation, 3))
  }))
}

fn is_dip(misses: [List<F64>], first: Int, third: Int) -> Bool {
  for row in first - 1..=first + 1 {
    for column in third - 1..=third + 1 {
      neighbor = misses[row.floor_mod(stations)][column.floor_mod(stations)]
      if neighbor < misses[first][third] { return false }
    }
  }

  true
}

// A trial may grow a little as it settles.
fn is_nearly_large_enough(lake: Lake, trial: Placement) -> Bool {
  pose = Placement { ..trial, step: trial.step * 1.2 }.to_pose() else return true
  lake.is_large_enough(pose)
}
