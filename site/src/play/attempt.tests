import math { tau }
import random
import ../geometry/plane { heading }
import ../lakes/voyage { Stop }
import ../rules/formation { Formation }
import ../rules/naming { namings }
import ../samples { canal, upright_square, voyage_and_shapes }
import ../search/survey { survey }

test "every advertised fit of the voyage counts, from wherever within reach it's tried" {
  charted = survey(each(Stop.all).lake())
  var rng = random.new(1)
  for at, entry in charted.entries {
    var tries = 0
    while tries < 20 {
      pose = Pose {
        x: entry.pose.x + rng.between(-120, 120),
        y: entry.pose.y + rng.between(-120, 120),
        step_x: entry.pose.step_x + rng.between(-50, 50),
        step_y: entry.pose.step_y + rng.between(-50, 50),
      }

      if not charted.lake.fits(pose) { continue }
      var logbook = copy charted
      expect attempt(edit logbook, pose) == :charted(at)
      expect attempt(edit logbook, entry.pose) == :repeat(at)
      tries += 1
    }
  }
}

test "a fit still counts if its snuggest neighbor is too small" {
  var logbook = Logbook(canal(height: 1400), [])
  pose = upright_square(0, side: 1600)
  expect attempt(edit logbook, pose) == :uncharted(0) and logbook.entries[0].pose == pose
}

test "a fit that isn't on the chart is still counted once" {
  // A round lake has a square at every angle, so the eels have no single place to settle.
  round = List.filled_by(240, i => heading(tau * F64(i) / 240.0) * 4000.0)
  var logbook = Logbook(Lake { ..canal(), shore: Coast(round).to_shore() }, [])
  pose = Pose { x: 30, y: 0, step_x: 2000, step_y: 2000 }
  expect attempt(edit logbook, pose) == :uncharted(0)
  expect attempt(edit logbook, Pose { ..pose, step_x: -2000 }) == :repeat(0)
}

test "a fit that's off the chart is entered at its snuggest" {
  var logbook = Logbook(canal(), [])
  expect attempt(edit logbook, upright_square(700, y: 90, side: 1920)) == :uncharted(0)
  expect logbook.entries[0].pose == upright_square(700)
}

fn all_found(stop: Stop) -> Logbook {
  var logbook = survey(stop.lake())
  for entry in copy logbook.entries { _ = logbook.restore(entry.pose) }
  logbook
}

test "a kite doesn't settle onto one that's over 210 cm away" {
  var logbook = all_found(:manta)
  pose = Pose { x: -1108, y: -273, step_x: 917, step_y: 876 }

  // The search leads toward entry 1, which is 225 cm away. Entry 3 is 205 cm away.
  expect settled(logbook.lake, pose) == pose and attempt(edit logbook, pose) == :repeat(3)
}

test "a long, loose fit counts once, though the eels settle over a meter along it" {
  var logbook = survey(Stop.sink.lake())
  pose = Pose { x: -462, y: -516, step_x: -2141, step_y: 1091 }
  expect not logbook.knows(pose) and attempt(edit logbook, pose) == :charted(1)
  for renamed in namings(:square, pose) { expect attempt(edit logbook, renamed) == :repeat(1) }
}

test "a kite is taken for one a meter away, even if it can't settle there without leaving the shore" {
  var logbook = all_found(:manta)
  pose = Pose { x: -646, y: 477, step_x: 1433, step_y: 841 }
  expect settled(logbook.lake, pose) == pose and attempt(edit logbook, pose) == :repeat(1)
}

// The furthest that a corner of either lies from the nearest corner of the other, in millimeters.
fn plain_distance(formation: Formation, one: Pose, other: Pose) -> F64 {
  var furthest = 0.0
  for (from, to) in [(one, other), (other, one)] {
    for corner in formation.corners(from) {
      gaps = formation.corners(to).map(it => F64(corner.distance_squared(it)).sqrt())
      furthest = max(furthest, gaps.sorted()[0])
    }
  }

  furthest
}

// A plain model of what letting go on a fit comes to. It shares only the settling with the code.
fn plain_verdict(logbook: Logbook, pose: Pose) -> Verdict {
  (formation, entries) = (logbook.lake.formation, logbook.entries)
  for spot in [pose, settled(logbook.lake, pose)] {
    gaps = entries.map(it => plain_distance(formation, it.pose, spot))
    for at, entry in entries {
      if gaps[at] <= 600.0 and entry.is_found { return :repeat(at) }
    }

    for at, gap in gaps {
      if gap <= 600.0 and gaps.all(it => it >= gap) { return :charted(at) }
    }
  }

  distances = entries.map(it => plain_distance(formation, it.pose, pose))
  for at, entry in entries {
    if distances[at] <= 2100.0 and distances.all(it => it >= distances[at]) {
      return if entry.is_found { :repeat(at) } else { :charted(at) }
    }
  }

  :uncharted(entries.size)
}

// Lets go on a fit, and then on each renaming of it, which must count nothing.
fn check_attempt(edit logbook: Logbook, pose: Pose) {
  expected = plain_verdict(logbook, pose)
  expect attempt(edit logbook, pose) == expected
  for renamed in namings(logbook.lake.formation, pose) {
    expect attempt(edit logbook, renamed) is :repeat(_)
  }
}

// Squares that are 30 cm apart make ties, and distances of just 60 and 210 cm.
type Berth = Int where -9 <= it <= 9

test "squares along a canal are judged as the model says" (
  advertised: [Berth],
  tries: [(Berth, Bool)],
) {
  var logbook = Logbook(canal(), advertised.map(berth => upright_square(300 * berth)))
  for (berth, is_past_it) in tries {
    check_attempt(edit logbook, upright_square(300 * berth + if is_past_it { 1 } else { 0 }))
  }
}

test "a fit that settles between two advertised ones is taken for the nearer to where it settles" {
  var logbook = Logbook(canal(), [upright_square(-595), upright_square(590)])
  pose = upright_square(0, y: 140)
  expect not logbook.knows(pose) and attempt(edit logbook, pose) == :charted(1)
}

test "a player who edges along the voyage's fits, or a shape's, is judged as the model says" {
  set_time_limit(120s)
  var logbook = survey(each(voyage_and_shapes()))
  var rng = random.new(1)
  for entry in copy logbook.entries {
    var pose = entry.pose
    for step in 1..=1500 {
      next = Pose {
        x: pose.x + rng.between(-80, 80),
        y: pose.y + rng.between(-80, 80),
        step_x: pose.step_x + rng.between(-50, 50),
        step_y: pose.step_y + rng.between(-50, 50),
      }

      if logbook.lake.fits(next) { pose = next }
      if step % 50 == 0 { check_attempt(edit logbook, pose) }
    }
  }

  // However the player wandered, the lake can still be finished.
  for entry in copy logbook.entries { check_attempt(edit logbook, entry.pose) }
  expect logbook.is_complete()
}
