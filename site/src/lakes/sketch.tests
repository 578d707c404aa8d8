import math { tau }
import random
import ../geometry/plane { heading, vector }
import ../samples { places }
import ./generator { generate_shore }

fn square_meters(sketch: Sketch) -> F64 { area(Coast.of(sketch.shore()).points) / 1.0e6 }

test "an open stroke is closed, and enlarged to fill the seabed" {
  sketch = Sketch.from_stroke(places([(0, 0), (2000, 0), (2000, 1000), (0, 1000)]))
  expect square_meters(sketch).is_near(8.6 * 4.3, 0.4)
}

test "a stroke that overshoots its start loses the loose ends" {
  stroke = places([(-900, 0), (2000, 0), (2000, 2000), (0, 2000), (0, -900)])
  expect square_meters(Sketch.from_stroke(stroke)).is_near(8.6 * 8.6, 1.0)
}

test "a figure of eight keeps its larger loop" {
  stroke = places([(-1000, -500), (4000, 2000), (4000, -2000), (-1000, 500)])
  expect square_meters(Sketch.from_stroke(stroke)).is_near(8.6 * 8.6 / 2.0, 1.5)
}

test "a stroke with three loops keeps the largest, and not the smallest" {
  // The loops are a triangle of 1.8 m², a rhombus of 6 m² and a triangle of 4.5 m².
  stroke = places([
    (4500, -1500), (4500, 1500), (1500, 0), (-500, -1500), (-2500, 0), (-4500, 900), (-4500, -900),
    (-2500, 0), (-500, 1500), (1500, 0),
  ])

  // The rhombus is enlarged until it's about 8.6 m wide and 6.45 m tall.
  expect square_meters(Sketch.from_stroke(stroke)).is_near(8.6 * 6.45 / 2.0, 1.5)
}

test "a dot, a line and a sliver are refused" {
  expect Sketch.from_stroke([]) fails Flaw.too_small
  expect Sketch.from_stroke(places([(0, 0), (300, 0), (0, 300)])) fails Flaw.too_small
  expect Sketch.from_stroke(places([(0, 0), (4000, 0)])) fails Flaw.too_thin
  expect Sketch.from_stroke(places([(0, 0), (8000, 0), (4000, 500)])) fails Flaw.too_thin
}

// Each tooth is 7 m long, 50 cm wide and 50 cm from the next.
fn comb(teeth: Size) -> List<Vector> {
  lefts = List.filled_by(teeth, i => 1000 * i)
  edge = lefts.flat_map(x => [(x, 7000), (x, 0), (x + 500, 0), (x + 500, 7000)])
  places(edge + [(1000 * teeth - 500, 7500), (0, 7500)])
}

// Goes once round a loop, and then on along its beginning for this share of a lap.
fn overrunning(corners: [Vector], share: F64) -> List<Vector> {
  coast = Coast(corners)
  var stroke = corners.list(), left = share * coast.length()
  loop {
    at = stroke.size % corners.size
    run = coast.after(at) - corners[at]
    stroke.push(corners[at])
    if left <= run.length() { return stroke + [corners[at] + run * (left / run.length())] }
    left -= run.length()
  }
}

test "a comb of eight teeth is too long, however far it runs past its start" {
  expect Sketch.from_stroke(comb(8)) fails Flaw.too_tangled
  expect Sketch.from_stroke(overrunning(comb(8), each(0.01, 0.05, 0.3))) fails Flaw.too_tangled
}

test "a puddle and a sliver are refused, however many times the stroke goes round" {
  share = each(0.1, 0.5, 1.0, 3.0)
  puddle = places([(0, 0), (900, 0), (900, 900), (0, 900)])
  sliver = places([(0, 0), (8000, 0), (8000, 400), (0, 400)])
  expect Sketch.from_stroke(overrunning(puddle, share)) fails Flaw.too_small
  expect Sketch.from_stroke(overrunning(sliver, share)) fails Flaw.too_thin
}

// The shore keeps within `gap` of the loop, and goes round it once, with no fold.
fn expect_lake_of(corners: [Vector], stroke: [Vector], gap: F64) {
  (drawn, shore) = (Coast(filling_seabed(corners)), Coast.of(Sketch.from_stroke(stroke).shore()))
  expect shore.points.all(it => drawn.gap(it) < gap)
  expect 0.85 < shore.length() / drawn.length() < 1.01
  expect 0.93 < area(shore.points) / area(drawn.points) < 1.07
}

// A number of presses of an arrow key.
type Side = Int where 6 <= it <= 24
type Corner = Int where 0 <= it <= 3

fn box(across: Side, down: Side, first: Corner, is_clockwise: Bool) -> List<Vector> {
  ring = places([(0, 0), (across, 0), (across, down), (0, down)]).map(it => it * 200.0)
  corners = ring[first..] + ring[..first]
  if is_clockwise { corners } else { corners.reversed() }
}

test "a box makes its own lake, however far the keys run past its start" (
  across: Side,
  down: Side,
  first: Corner,
  is_clockwise: Bool,
  presses: u8,
) {
  set_time_limit(120s)
  corners = box(across, down, first, is_clockwise)
  expect_lake_of(corners, overrunning(corners, F64(presses) / F64(2 * (across + down))), 250.0)
}

test "a box makes its own lake, though its end runs back along the line that led to it" (
  side: Side,
  lead: Side,
  first: Corner,
) {
  set_time_limit(120s)
  corners = box(side, side, first, true)
  from = corners[0] + (corners[0] - corners[1]) * (F64(lead) / F64(side))
  expect_lake_of(corners, [from] + corners + [corners[0], from], 250.0)
}

test "a box that's gone round eleven times keeps its corners" {
  corners = box(6, 6, 0, false)
  expect_lake_of(corners, overrunning(corners, 244.0 / 24.0), 250.0)
}

test "a horseshoe isn't filled in by the line from the stroke's end back to its start" {
  set_time_limit(120s)
  ring = places([
    (0, 0), (4000, 0), (4000, 4000), (3000, 4000), (3000, 1000), (1000, 1000), (1000, 4000),
    (0, 4000),
  ])

  first = each(0..ring.size)
  corners = ring[first..] + ring[..first]
  expect_lake_of(corners, overrunning(corners, each(0.1, 0.3, 0.5, 0.7, 0.9, 1.5)), 250.0)
}

test "a box with a tail makes its own lake, though its end runs on just inside its first side" {
  corners = places([(0, 0), (4000, 0), (4000, 4000), (0, 4000)])
  stroke = places([(-2000, 0)]) + corners + places([(0, 40), (3000, 40)])
  expect_lake_of(corners, stroke, 250.0)
}

test "a small loop that overlaps itself doesn't hide a larger one that's drawn after it" {
  small = overrunning(places([(0, 0), (1000, 0), (1000, 1000), (0, 1000)]), 0.125)
  stroke = small + places([(500, -4000), (-3500, -4000), (-3500, 0), (0, 0)])
  expect square_meters(Sketch.from_stroke(stroke)).is_near(8.6 * 8.6, 1.0)
}

test "a neat hand's oval or winding loop makes its own lake, however far it overlaps" (
  seed: u16,
  is_oval: Bool,
  overlap: u8,
) {
  set_time_limit(120s)
  var rng = random.new(seed)
  (radii, start) = (vector(4000.0, 1500.0 + 2500.0 * rng.float()), tau * rng.float())
  corners = if is_oval {
    List.filled_by(120, i => heading(start + tau * F64(i) / 120.0).times(radii))
  } else {
    Coast.of(generate_shore(seed, 2)).points
  }

  // The hand drifts by up to four pixels in a lap.
  drift = heading(tau * rng.float()) * (50.0 * rng.float() / F64(corners.size))
  var stroke = overrunning(corners, F64(overlap) / 255.0)
  for i in 0..stroke.size { stroke[i] += drift * F64(i) }
  expect_lake_of(corners, stroke, 250.0)
}

test "a shore that's nearly too long isn't made so by an overlap" {
  expect Coast(filling_seabed(comb(5))).length() > 0.95 * longest_shore
  _ = Sketch.from_stroke(overrunning(comb(5), F64(each(0..20)) / 50.0))
}

// Seven straight lines across a lake come to 86 m at most.
type FewCorners = List<ShorePoint> where it.size <= 7

test "a loop that's short enough is never too tangled" (points: FewCorners) {
  _ = Sketch.from_stroke(points.map(it => vector(F64(it.x), F64(it.y)))) catch flaw {
    expect flaw != :too_tangled
    return
  }
}

test "a sharp fold that would cross itself once it's smoothed still makes a lake" {
  sketch = Sketch.from_stroke(places([(0, 0), (0, 30), (-112, 0), (1, 1000)]))
  expect square_meters(sketch).is_near(4.0, 0.5)
}

test "any scribble is refused, or makes a lake that a link can carry" (points: List<ShorePoint>) {
  sketch = Sketch.from_stroke(points.map(it => vector(F64(it.x), F64(it.y)))) catch _ { return }
  expect find_crossing(Coast.of(sketch.shore()).points) is none
  expect Sketch.from_code(sketch.code()) == sketch
}

test "a code that's cut short anywhere is refused" {
  code = Sketch.from_stroke(List.filled_by(50, i => heading(tau * F64(i) / 50.0) * 3000.0)).code()
  for size in 0..code.size { expect Sketch.from_code(code.first_bytes(size)) is none }
}

test "a code for a shore that crosses itself is refused" {
  bow_tie = places([(-1000, -500), (4000, 4000), (4000, -4000), (-1000, 500), (-4000, 0)])
  expect Sketch.from_code(Sketch { outline: Coast(Coast(bow_tie).spaced(40)).to_shore() }.code())
    is none
}
