// A grid of rough distances to the shore, which is much quicker to read than the shore itself.
import ../geometry/coast { Coast }
import ../geometry/plane { Vector, distance, share_along, vector }
import ../rules/stretch { seabed_radius }

// Any greater distance reads as this one.
pub const far = 500.0

const spacing = 40.0
const edge = F64(seabed_radius) + far
const columns = (2.0 * edge / spacing).to_int_clamped() + 1

pub type Soundings { gaps: List<F64> }

pub fn Soundings.new(coast: Coast) -> Soundings {
  var gaps = List.filled(columns * columns, far)
  for i, from in coast.points {
    to = coast.after(i)
    (low, high) = (from.min(to) - far, from.max(to) + far)
    for row in line_at(low.y)..=line_at(high.y) {
      for column in line_at(low.x)..=line_at(high.x) {
        point = vector(F64(column), F64(row)) * spacing - edge
        gap = distance(point, from.mix(to, share_along(point, from, to)))
        gaps[row * columns + column] = min(gaps[row * columns + column], gap)
      }
    }
  }

  Soundings { gaps }
}

pub fn Soundings.gap(self, point: Vector) -> F64 {
  @gaps[line_at(point.y) * columns + line_at(point.x)]
}

// A point that's off the grid is read at its edge, which is far from any shore too.
fn line_at(coordinate: F64) -> Int {
  ((coordinate + edge) / spacing).round().to_int_clamped(0, columns - 1)
}
