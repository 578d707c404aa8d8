import random
import ../rules/logbook { Verdict }
import ../samples { canal, upright_square, voyage_and_shapes }
import ../search/survey { survey }
import ./attempt { attempt, is_new_find }

fn let_go(edit logbook: Logbook, pose: Pose) -> Verdict {
  tried = wriggled(logbook, pose)
  attempt(edit logbook, tried)
}

test "a fit, or anything further off than a near miss, is judged where it's let go" {
  pose = upright_square(0, y: each(0, 150, 251, 500))
  expect wriggled(Logbook(canal(), [upright_square(0)]), pose) == pose
}

test "a near miss goes to an advertised fit within 60 cm, and else just into the band" {
  logbook = Logbook(canal(), [upright_square(0)])
  expect wriggled(logbook, upright_square(565, y: 200)) == upright_square(0)
  fit = wriggled(logbook, upright_square(566, y: 200))
  expect logbook.lake.fits(fit) and (fit.x - 566).abs() < 80
}

test "the fit that a near miss wriggles to is judged as any other is" {
  var logbook = Logbook(canal(), [upright_square(0)])
  expect let_go(edit logbook, upright_square(1500, y: 200)) == :charted(0)
  expect let_go(edit logbook, upright_square(2500, y: 200)) == :uncharted(1)
}

test "the eels stay put wherever the fit that they'd wriggle to is taken for a find" {
  var logbook = Logbook(canal(), [upright_square(0)])
  _ = logbook.restore(upright_square(0))
  pose = upright_square(each(0, 500, 1000, 2000), y: 200)
  expect wriggled(logbook, pose) == pose
}

test "of two fits within a wriggle, the one that's found holds the eels back from the other" {
  var logbook = Logbook(canal(), [upright_square(-400), upright_square(400)])
  _ = logbook.restore(upright_square(each(-400, 400)))
  expect wriggled(logbook, upright_square(0, y: 200)) == upright_square(0, y: 200)
}

test "a find doesn't hold the eels back from a fit that they're nearer to" {
  var logbook = Logbook(canal(), [upright_square(0), upright_square(1270)])
  _ = logbook.restore(upright_square(0))
  expect let_go(edit logbook, upright_square(570, y: 200)) == :no_fit
  expect let_go(edit logbook, upright_square(700, y: 200)) == :charted(1)
}

test "a near miss that's too small grows into a fit, if there's one to be had" {
  pose = upright_square(0, y: 200, side: 1400)
  roomy = Logbook(canal(height: 1400), [])
  expect roomy.lake.fits(wriggled(roomy, pose))
  expect wriggled(Logbook(canal(height: 1190), []), Pose { ..pose, y: 100 })
    == Pose { ..pose, y: 100 }
}

test "near misses round each advertised fit find it, and then count nothing under any naming" {
  set_time_limit(120s)
  charted = survey(each(voyage_and_shapes()))
  var rng = random.new(1)
  for at, entry in charted.entries {
    var tries = 0
    while tries < 10 {
      pose = Pose {
        x: entry.pose.x + rng.between(-250, 250),
        y: entry.pose.y + rng.between(-250, 250),
        step_x: entry.pose.step_x + rng.between(-40, 40),
        step_y: entry.pose.step_y + rng.between(-40, 40),
      }

      if not is_near_miss(charted.lake, pose) { continue }
      var logbook = copy charted
      expect let_go(edit logbook, pose) == :charted(at)
      for renamed in namings(charted.lake.formation, pose) {
        expect wriggled(logbook, renamed) == renamed
      }

      tries += 1
    }
  }
}

type Berth = Int where -9 <= it <= 9

test "no near miss along a canal counts twice, whatever is found in between" (
  advertised: [Berth],
  tries: [Berth],
) {
  var logbook = Logbook(canal(), advertised.map(berth => upright_square(300 * berth)))
  misses = tries.map(berth => upright_square(300 * berth, y: 200))
  for pose in misses { _ = let_go(edit logbook, pose) }
  expect misses.is_empty() or logbook.found_count() > 0
  for pose in misses { expect not is_new_find(let_go(edit logbook, pose)) }
}

test "a near miss along a canal takes the nearest advertised fit, or in a tie the first" (
  advertised: [Berth],
  berth: Berth,
) {
  var logbook = Logbook(canal(), advertised.map(it => upright_square(150 * it)))
  gaps = logbook.entries.map(entry => (entry.pose.x - 150 * berth).abs())
  least = gaps.min() else return
  if least > 565 { return }
  expect let_go(edit logbook, upright_square(150 * berth, y: 200)).entry() == gaps.find(least)
}

test "a near miss that's halfway between two fits takes the one that was known first" {
  first = each(-400, 400)
  logbook = Logbook(canal(), [upright_square(first), upright_square(-first)])
  expect wriggled(logbook, upright_square(0, y: 200)) == upright_square(first)
  expect wriggled(logbook, upright_square(-first / 400, y: 200)) == upright_square(-first)
}
