import ../geometry/loops { area, find_crossing }

test "a shore is one wide loop that never crosses itself" {
  shore = generate_shore(each(0..20), each(1, 3, 5))
  points = Coast.of(shore).points
  expect find_crossing(points) is none
  expect area(points) > 12_000_000.0
  expect points.all(point => point.max_abs_component() <= 4300.0)
}

test "a seed always gives the same shore, and another seed gives another" {
  expect generate_shore(7, 3) == generate_shore(7, 3)
  expect generate_shore(7, 3) != generate_shore(8, 3)
}
