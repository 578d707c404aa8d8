import ../samples { shore_of }

fn triangle() -> Shore { shore_of([(0, 0), (4000, 0), (4000, 3000)]) }

test "a point at exactly the distance is within it, and one a millimeter further isn't" {
  expect triangle().is_within(150, Point { x: 2000, y: -150 })
  expect not triangle().is_within(150, Point { x: 2000, y: -151 })
}

test "the stretch from the last point back to the first is shore too" {
  // This is 500 mm from the middle of the slanting side.
  point = Point { x: 1700, y: 1900 }
  expect triangle().is_within(500, point) and not triangle().is_within(499, point)
}

test "the shore doesn't run on past the end of a stretch" {
  point = Point { x: 4300, y: -400 }
  expect triangle().is_within(500, point) and not triangle().is_within(499, point)
}

test "the middle of the lake isn't near the shore" {
  expect not triangle().is_within(900, Point { x: 3000, y: 1000 })
}

test "a repeated point is harmless" {
  shore = shore_of([(0, 0), (0, 0), (1000, 0)])
  expect not shore.is_within(100, Point { x: -500, y: 0 })
}

test "a gap is rounded up to whole centimeters" {
  gaps = [0, 1, 150, 151].map(y => triangle().gap_in_centimeters(Point { x: 2000, y: -y }))
  expect gaps == [0, 1, 15, 16]
}

test "the furthest point is measured from the furthest shore" {
  shore = shore_of([(-5000, -5000), (-5000, -5000), (-5000, -5000)])
  expect shore.gap_in_centimeters(Point { x: 50_000, y: 50_000 }) == 7779
}
