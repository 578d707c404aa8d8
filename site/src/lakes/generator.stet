// Makes a winding shore from a seed.
import math { tau }
import random { Rng }
import ../geometry/coast { Coast }
import ../geometry/loops { filling_seabed }
import ../geometry/plane { Vector, heading }
import ../rules/shore { Shore }

// How much a shore bends, from a plump pool to one that's all arms and inlets.
pub type Winding = Int where 1 <= it <= 5

const shore_points = 240

pub fn generate_shore(seed: Int, winding: Winding) -> Shore {
  var rng = random.new(seed)
  var points = blob(edit rng, winding)
  for _ in 0..winding + 2 { ripple(edit points, edit rng) }
  Coast(Coast(filling_seabed(points)).spaced(shore_points)).to_shore()
}

// A circle whose radius rises and falls in a few waves. It stays positive, so there's no crossing.
fn blob(edit rng: Rng, winding: Winding) -> List<Vector> {
  var waves = List<(F64, F64, F64)>()
  for lobes in 2..=6 + winding / 2 {
    height = (0.3 + 0.7 * rng.float()) * (0.7 + 0.13 * F64(winding)) / F64(lobes + 3)
    waves.push((F64(lobes), height, tau * rng.float()))
  }

  count = 4 * shore_points
  List.filled_by(count, i => {
    angle = tau * F64(i) / F64(count)
    swell = waves.sum(((lobes, height, phase)) => height * (lobes * angle + phase).sin())
    heading(angle) * swell.exp()
  })
}

// Slides parallel strips of the seabed past each other. No two points can land on one spot, so a
// line that didn't cross itself still doesn't.
fn ripple(edit points: List<Vector>, edit rng: Rng) {
  direction = heading(tau * rng.float())
  frequency = 1.8 + 2.2 * rng.float()
  phase = tau * rng.float()
  height = (0.35 + 0.3 * rng.float()) / frequency
  for edit point in points {
    point += direction.perpendicular() * (height * (frequency * point.dot(direction) + phase).sin())
  }
}
