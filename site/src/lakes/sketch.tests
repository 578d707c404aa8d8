import math { tau }
import ../geometry/plane { heading, vector }

fn stroke_of(points: [(Int, Int)]) -> List<Vector> {
  points.map(((x, y)) => vector(F64(x), F64(y)))
}

fn square_meters(sketch: Sketch) -> F64 { area(Coast.of(sketch.shore()).points) / 1.0e6 }

test "an open stroke is closed, and enlarged to fill the seabed" {
  sketch = Sketch.from_stroke(stroke_of([(0, 0), (2000, 0), (2000, 1000), (0, 1000)]))
  expect square_meters(sketch).is_near(8.6 * 4.3, 0.4)
}

test "a stroke that overshoots its start loses the loose ends" {
  stroke = stroke_of([(-900, 0), (2000, 0), (2000, 2000), (0, 2000), (0, -900)])
  expect square_meters(Sketch.from_stroke(stroke)).is_near(8.6 * 8.6, 1.0)
}

test "a figure of eight keeps its larger loop" {
  stroke = stroke_of([(-1000, -500), (4000, 2000), (4000, -2000), (-1000, 500)])
  expect square_meters(Sketch.from_stroke(stroke)).is_near(8.6 * 8.6 / 2.0, 1.5)
}

test "a stroke with three loops keeps the largest, and not the smallest" {
  // The loops are a triangle of 1.8 m², a rhombus of 6 m² and a triangle of 4.5 m².
  stroke = stroke_of([
    (4500, -1500), (4500, 1500), (1500, 0), (-500, -1500), (-2500, 0), (-4500, 900), (-4500, -900),
    (-2500, 0), (-500, 1500), (1500, 0),
  ])

  // The rhombus is enlarged until it's about 8.6 m wide and 6.45 m tall.
  expect square_meters(Sketch.from_stroke(stroke)).is_near(8.6 * 6.45 / 2.0, 1.5)
}

test "a dot, a line and a sliver are refused" {
  expect Sketch.from_stroke([]) fails Flaw.too_small
  expect Sketch.from_stroke(stroke_of([(0, 0), (300, 0), (0, 300)])) fails Flaw.too_small
  expect Sketch.from_stroke(stroke_of([(0, 0), (4000, 0)])) fails Flaw.too_thin
  expect Sketch.from_stroke(stroke_of([(0, 0), (8000, 0), (4000, 500)])) fails Flaw.too_thin
}

test "a comb of eight teeth is too long" {
  teeth = [0, 1, 2, 3, 4, 5, 6, 7].flat_map(i => {
    [(1000 * i, 7000), (1000 * i, 0), (1000 * i + 500, 0), (1000 * i + 500, 7000)]
  })

  expect Sketch.from_stroke(stroke_of(teeth + [(7500, 7500), (0, 7500)])) fails Flaw.too_tangled
}

test "any scribble is refused, or makes a lake that a link can carry" (points: List<ShorePoint>) {
  sketch = Sketch.from_stroke(points.map(it => vector(F64(it.x), F64(it.y)))) catch _ { return }
  expect find_crossing(Coast.of(sketch.shore()).points) is none
  expect Sketch.from_code(sketch.code()) == sketch
}

test "a code that's cut short anywhere is refused" {
  code = Sketch.from_stroke(List.filled_by(50, i => heading(tau * F64(i) / 50.0) * 3000.0)).code()
  for size in 0..code.size { expect Sketch.from_code(code.first_bytes(size)) is none }
}

test "a code for a shore that crosses itself is refused" {
  bow_tie = stroke_of([(-1000, -500), (4000, 4000), (4000, -4000), (-1000, 500), (-4000, 0)])
  expect Sketch.from_code(Sketch { outline: Coast(Coast(bow_tie).spaced(40)).to_shore() }.code())
    is none
}
