import ../rules/point { Point }
import ../rules/stretch { OnSeabed }
import ./plane { vector_to }

fn triangle() -> Coast {
  Coast([vector(0.0, 0.0), vector(4000.0, 0.0), vector(4000.0, 3000.0)])
}

test "a walk wraps round in both directions" {
  expect triangle().length() == 12_000.0
  expect triangle().at(5500.0).point == vector(4000.0, 1500.0)
  expect triangle().at(13_000.0).point == vector(1000.0, 0.0)
  expect triangle().at(-2500.0).point == vector(2000.0, 1500.0)
}

test "the nearest place knows how far round it is" {
  landing = triangle().nearest(vector(4400.0, 1500.0))
  expect landing.point == vector(4000.0, 1500.0) and landing.milepost == 5500.0
  expect landing.direction == vector(0.0, 1.0)
}

test "a coast of no length can still be walked" {
  dot = Coast(List.filled(3, vector(1.0, 2.0)))
  expect dot.at(7.0).point == vector(1.0, 2.0)
}

test "the coast and the exact rule agree on every gap" (shore: Shore, x: OnSeabed, y: OnSeabed) {
  point = Point { x, y }
  gap = Coast.of(shore).gap(vector_to(point)) / 10.0
  expect gap - 0.001 <= F64(shore.gap_in_centimeters(point)) < gap + 1.001
}
