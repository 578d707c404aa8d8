import ../samples { laid }

test "each reason is given, and of several the first" {
  (points, fault) = each(
    ([(0, 0), (0, 0), (1, 1), (0, 1)], Fault.shared_point),
    ([(0, 0), (1, 0), (2, 0), (0, 1)], Fault.in_a_line),
    ([(0, 0), (2, 2), (2, 0), (0, 2)], Fault.sides_cross),
    ([(-2, 0), (2, 0), (2, 1), (-2, 1)], Fault.too_thin),
    // These two are long and thin as well.
    ([(-3, 0), (3, 0), (2, 0), (0, 1)], Fault.in_a_line),
    ([(-3, 0), (3, 1), (3, 0), (-3, 1)], Fault.sides_cross),
  )

  // It makes no difference which eel is where.
  first = each(0..4)
  expect fault_in(laid(points[first..] + points[..first])) == fault
}

test "a dent is allowed, and so are eels that are just four times as far apart as the nearest" {
  expect fault_in(laid([(-2, -2), (1, 0), (-2, 2), (0, 0)])) is none
  expect fault_in(laid([(-2, -2), (0, 0), (1, 0), (-2, 2)])) is none
}

test "the nearest two eels needn't share a side" {
  expect fault_in(laid([(-2, -3), (1, 0), (-2, 2), (0, 0)])) == Fault.too_thin
}
