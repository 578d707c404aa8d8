// A lake that a player has drawn.
import codec
import ../geometry/coast { Coast }
import ../geometry/loops {
  area, extent, filling_seabed, find_crossing, find_overlap, rounded, untangled,
}
import ../geometry/plane { Vector, distance }
import ../rules/shore { Shore }
import ../rules/stretch { OnSeabed, ShorePoint, seabed_radius }

pub table Flaw | advice: Str {
  too_small    | "That's only a puddle. Draw a bigger loop."
  too_thin     | "That's too thin to hold any brine. Draw a wider loop."
  too_tangled  | "That shore is too tangled. Draw a simpler loop."
}

// The outline has few enough points to fit in a link, and is rounded off to make the shore.
pub type Sketch { outline: Shore }

const outline_points = 72
const stroke_points = 8 * outline_points
const smallest_drawing = 1000.0
const smallest_area = 4_000_000.0

// A longer shore would keep the survey busy, and hide more fits than anyone could find.
const longest_shore = 90_000.0

// A hand that goes over its own line may miss it by this share of the drawing's width.
const unsteadiness = 0.015

// Closes a stroke, trims it to its largest loop, and enlarges or shrinks that to fill the seabed.
pub fn Sketch.from_stroke(stroke: [Vector]) -> Sketch {
  if stroke.is_empty() or extent(stroke) < smallest_drawing { fail Flaw.too_small }
  leeway = unsteadiness * extent(stroke)
  largest = untangled(without_overlap(stroke, leeway).spaced(stroke_points), leeway: leeway)
  if largest.size < 3 or area(largest) < 0.01 * extent(stroke).powi(2) { fail Flaw.too_thin }
  checked(outline_of(Coast(filling_seabed(largest)).spaced(outline_points)))
}

// If a stroke only goes round one loop and on again, this is one lap of it. The straight line from
// its end back to its start could otherwise cut across a bay, and enclose more than the loop does.
fn without_overlap(stroke: [Vector], leeway: F64) -> Coast {
  coast = Coast(stroke)
  (early, late) = find_overlap(coast.spaced(stroke_points), leeway) else return coast
  step = coast.length() / F64(stroke_points)
  lap = Coast(coast.between(F64(early + 1) * step, F64(late) * step))

  // A hand strays further in a whole lap than where it first meets its own line.
  drawn = coast.length() - distance(stroke[stroke.size - 1], stroke[0])
  for i, point in coast.spaced(stroke_points) {
    if F64(i) * step <= drawn and lap.gap(point) > 3.0 * leeway { return coast }
  }

  lap
}

// Rounding off a narrow fold can make it cross itself, so such a fold loses points until it
// doesn't. A shore that's too long is left as it is, to be refused.
fn outline_of(take points: List<Vector>) -> Shore {
  kept = untangled(points)
  if kept.size < 3 { fail Flaw.too_thin }
  outline = Coast(kept).to_shore()
  coast = Coast.of(Sketch { outline }.shore())
  if coast.length() > longest_shore { return outline }
  (_, late) = find_crossing(coast.points) else return outline

  // Four stretches of the shore round off each point of the outline.
  at = (late / 4 + 1) % kept.size
  outline_of(kept[..at] + kept[at + 1..])
}

fn checked(take outline: Shore) -> Sketch {
  sketch = Sketch { outline }
  coast = Coast.of(sketch.shore())
  if area(coast.points) < smallest_area { fail Flaw.too_thin }
  if coast.length() > longest_shore or find_crossing(coast.points) is not none {
    fail Flaw.too_tangled
  }

  sketch
}

pub fn Sketch.shore(self) -> Shore {
  Coast(rounded(rounded(Coast.of(@outline).points))).to_shore()
}

// The count comes first, so that a link that was cut short can't pass for another lake.
pub fn Sketch.code(self) -> Text {
  var bytes: List<u8> = [u8(@outline.points.size)]
  for point in @outline.points {
    bytes.put_be16(u16(point.x + seabed_radius))
    bytes.put_be16(u16(point.y + seabed_radius))
  }

  codec.base64_url(bytes)
}

// A code comes from outside, so it's held to the same checks as a drawing.
pub fn Sketch.from_code(code: Str) -> Sketch? {
  bytes = try codec.from_base64_exact(code, codec.base64_url_safe)
  count = Int(try bytes.first())
  if not 3 <= count <= outline_points or bytes.size != 1 + 4 * count { return none }
  var points = List<ShorePoint>()
  for at in 1..bytes.size by 4 {
    points.push(ShorePoint { x: try coordinate_at(bytes, at), y: try coordinate_at(bytes, at + 2) })
  }

  checked(Shore { points }) catch _ { none }
}

fn coordinate_at(bytes: [u8], at: Int) -> OnSeabed? {
  OnSeabed.of(Int(try bytes.be16(at)) - seabed_radius)
}
