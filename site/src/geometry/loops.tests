import ./plane { vector }

fn loop_of(points: [(F64, F64)]) -> List<Vector> { points.map(((x, y)) => vector(x, y)) }

test "area is the same in either direction" {
  triangle = loop_of([(0.0, 0.0), (4.0, 0.0), (4.0, 3.0)])
  expect area(triangle) == 6.0 and area(triangle.reversed()) == 6.0
}

test "a bow tie crosses itself, even on its closing stretch, and a box doesn't" {
  expect find_crossing(loop_of([(0.0, 0.0), (2.0, 2.0), (2.0, 0.0), (0.0, 2.0)])) == (0, 2)
  expect find_crossing(loop_of([(0.0, 0.0), (2.0, 0.0), (0.0, 2.0), (2.0, 2.0)])) == (1, 3)
  expect find_crossing(loop_of([(0.0, 0.0), (2.0, 0.0), (2.0, 2.0), (0.0, 2.0)])) is none
}

test "rounding a box cuts off its four corners" {
  expect area(rounded(loop_of([(0.0, 0.0), (4.0, 0.0), (4.0, 4.0), (0.0, 4.0)]))) == 14.0
}
