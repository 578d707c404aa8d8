// A lake that a player has drawn.
import codec
import ../geometry/coast { Coast }
import ../geometry/loops {
  area, extent, filling_seabed, find_crossing, find_overlap, smoothed, untangled,
}
import ../geometry/plane { Vector, distance }
import ../rules/shore { Shore }
import ../rules/stretch { OnSeabed, ShorePoint, seabed_radius }

pub table Flaw | advice: Str {
  too_small    | "That's only a puddle. Draw a bigger loop."
  too_thin     | "That's too thin to hold any brine. Draw a wider loop."
  too_tangled  | "That shore is too tangled. Draw a simpler loop."
}

// The outline has few enough points to fit in a link, and is smoothed to make the shore.
pub type Sketch { outline: Shore }

const outline_points = 72
const stroke_points = 8 * outline_points
const smallest_drawing = 1000.0
const smallest_area = 4_000_000.0

// A loop is a sliver if it encloses less than this share of a square that's as wide as the drawing.
const least_area_share = 0.01

// A longer shore would keep the survey busy, and hide more fits than anyone could find.
const longest_shore = 90_000.0

// A hand that goes over its own line may miss it by this share of the drawing's width.
const unsteadiness = 0.015

// A stroke becomes a shore in four steps. The first two each deal with a stroke that goes over its
// own line, and neither could do the other's job.
pub fn Sketch.from_stroke(stroke: [Vector]) -> Sketch {
  if stroke.is_empty() or extent(stroke) < smallest_drawing { fail Flaw.too_small }
  leeway = unsteadiness * extent(stroke)

  // 1. Close it. An overlap has to go first if it can, or the straight line from the stroke's end
  //    back to its start could cut across a bay, and make the largest loop one that nobody drew.
  line = closed(stroke, leeway).spaced(stroke_points)

  // 2. Keep its largest loop. A stroke with a tail or a second loop has come through the first step
  //    whole, so its overlaps are cut here, along with its crossings.
  largest = untangled(line, leeway: leeway)
  if largest.size < 3 or area(largest) < least_area_share * extent(stroke).powi(2) {
    fail Flaw.too_thin
  }

  // 3. Size it to fill the seabed, and thin it to an outline.
  outline = Coast(filling_seabed(largest)).spaced(outline_points)

  // 4. Check the shore that it's smoothed to, and undo any fold in that.
  unfolded(outline)
}

// If a stroke only goes round one loop and on again, this is one lap of it. Any other is kept
// whole, with its end joined to its start.
fn closed(stroke: [Vector], leeway: F64) -> Coast {
  coast = Coast(stroke)
  (early, late) = find_overlap(coast.spaced(stroke_points), leeway) else return coast
  step = coast.length() / F64(stroke_points)
  lap = Coast(coast.between(F64(early + 1) * step, F64(late) * step))

  // A hand strays further in a whole lap than where it first meets its own line.
  drawn = coast.length() - distance(stroke[stroke.size - 1], stroke[0])
  for i, point in coast.spaced(stroke_points) {
    if F64(i) * step <= drawn and lap.gap(point) > 3.0 * leeway { return coast }
  }

  lap
}

// Smoothing a narrow fold can make it cross itself, so such a fold loses points until it doesn't.
fn unfolded(take points: List<Vector>) -> Sketch {
  // Thinning an outline, or dropping a point, can make the outline itself cross too.
  kept = untangled(points)
  if kept.size < 3 { fail Flaw.too_thin }
  sketch = Sketch { outline: Coast(kept).to_shore() }
  match sketch.inspect() {
    :sound => sketch
    :refused(flaw) => fail flaw
    :folded(at) => unfolded(kept[..at] + kept[at + 1..])
  }
}

// `at` is the point of the outline beside which the shore crosses itself.
type Inspection = sound | folded(at: Int) | refused(Flaw)

fn Sketch.inspect(self) -> Inspection {
  coast = Coast.of(@shore())
  is_too_long = coast.length() > longest_shore
  if not is_too_long and find_crossing(coast.points) is some((_, late)) {
    // Smoothing makes four stretches of the shore for each point of the outline.
    return :folded((late / 4 + 1) % @outline.points.size)
  }

  if area(coast.points) < smallest_area { return :refused(:too_thin) }
  if is_too_long { :refused(:too_tangled) } else { :sound }
}

pub fn Sketch.shore(self) -> Shore {
  Coast(smoothed(smoothed(Coast.of(@outline).points))).to_shore()
}

// The count comes first, so that a link that was cut short can't pass for another lake.
pub fn Sketch.code(self) -> Text {
  var bytes: List<u8> = [u8(@outline.points.size)]
  for point in @outline.points {
    bytes.put_be16(u16(point.x + seabed_radius))
    bytes.put_be16(u16(point.y + seabed_radius))
  }

  codec.base64_url(bytes)
}

// A code comes from outside, so it's held to the same checks as a drawing.
pub fn Sketch.from_code(code: Str) -> Sketch? {
  bytes = try codec.from_base64_exact(code, codec.base64_url_safe)
  count = Int(try bytes.first())
  if not 3 <= count <= outline_points or bytes.size != 1 + 4 * count { return none }
  var points = List<ShorePoint>()
  for at in 1..bytes.size by 4 {
    points.push(ShorePoint { x: try coordinate_at(bytes, at), y: try coordinate_at(bytes, at + 2) })
  }

  sketch = Sketch { outline: Shore { points } }
  if sketch.inspect() is :sound { sketch } else { none }
}

fn coordinate_at(bytes: [u8], at: Int) -> OnSeabed? {
  OnSeabed.of(Int(try bytes.be16(at)) - seabed_radius)
}
