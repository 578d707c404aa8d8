import ../samples { places }
import ./coast { Coast }
import ./plane { vector }

test "area is the same in either direction" {
  triangle = places([(0, 0), (4, 0), (4, 3)])
  expect area(triangle) == 6.0 and area(triangle.reversed()) == 6.0
}

test "a bow tie crosses itself, even on its closing stretch, and a box doesn't" {
  expect find_crossing(places([(0, 0), (2, 2), (2, 0), (0, 2)])) == (0, 2)
  expect find_crossing(places([(0, 0), (2, 0), (0, 2), (2, 2)])) == (1, 3)
  expect find_crossing(places([(0, 0), (2, 0), (2, 2), (0, 2)])) is none
}

test "smoothing a box cuts off its four corners" {
  expect area(smoothed(places([(0, 0), (4, 0), (4, 4), (0, 4)]))) == 14.0
}

type Span = Int where 2 <= it <= 9
data Link { width: Span, height: Span }
type Chain = List<Link> where 1 <= it.size <= 6

// A row of rhombuses, drawn by weaving out along it and back, so that it crosses itself between
// each and the next.
fn woven(chain: Chain) -> List<Vector> {
  var out: List<Vector> = [vector(0.0, 0.0)]
  for i, link in chain {
    (left, side) = (out[out.size - 1].x, if i % 2 == 0 { 1.0 } else { -1.0 })
    out.push(vector(left + F64(link.width) / 2.0, side * F64(link.height) / 2.0))
    out.push(vector(left + F64(link.width), 0.0))
  }

  out + out.reversed().map(point => vector(point.x, -point.y))
}

test "the largest loop of a chain is kept, wherever the line starts" (chain: Chain, start: u8) {
  points = Coast(woven(chain)).spaced(601)
  cut = Int(start) * points.size / 256
  kept = untangled(points[cut..] + points[..cut])
  largest = chain.map(link => F64(link.width * link.height) / 2.0).max() else panic("it's empty")
  expect area(kept).is_near(largest, 0.1) and find_crossing(kept) is none
}

test "a loop isn't cut short where a straight line passes through its crossing" {
  points = Coast(woven([Link { width: 8, height: 3 }, Link { width: 8, height: 3 }])).spaced(601)
  expect area(untangled(points[453..] + points[..453])).is_near(12.0, 0.1)
}

test "a triangle with many points on each side doesn't cross itself" (width: Span, height: Span) {
  corners = places([(0, 0), (width, 1), (1, height)])
  expect find_crossing(Coast(corners).spaced(200)) is none
}
