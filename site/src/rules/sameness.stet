// When two layouts of the paper have the same outline.
import ./complex { Complex }
import ./paper { Layout, Peg, fault_in, turn }

// Whether sliding, turning and resizing can take one layout to the other, once its eels have taken
// other corners of it, in either direction.
pub fn is_same_outline(one: Layout, other: Layout) -> Bool {
  claim result == any order: Order { is_similar(reordered(one, order), other) }

  for order in 0..8 {
    if is_similar(reordered(one, order), other) { return true }
  }

  false
}

// The eight ways to share out the corners that keep the same sides.
pub type Order = Int where 0 <= it < 8

pub fn reordered(layout: Layout, order: Order) -> Layout {
  [
    layout[corner_of(0, order)], layout[corner_of(1, order)],
    layout[corner_of(2, order)], layout[corner_of(3, order)],
  ]
}

// The first four orders go the same way round, and the others go back.
fn corner_of(eel: Int, order: Order) -> Int {
  if order < 4 { (order + eel) % 4 } else { (order - eel) % 4 }
}

// Any three eels make the same triangle in both, whatever its size and whichever way it points.
pub fn is_similar(one: Layout, other: Layout) -> Bool {
  claim result == every i in 0..4 {
    every j in 0..4 {
      every k in 0..4 {
        is_same_triangle(one[i], one[j], one[k], other[i], other[j], other[k])
      }
    }
  }

  for i in 0..4 {
    for j in 0..4 {
      for k in 0..4 {
        if not is_same_triangle(one[i], one[j], one[k], other[i], other[j], other[k]) {
          return false
        }
      }
    }
  }

  true
}

// As complex numbers, (c - a) / (b - a) = (r - p) / (q - p). A mirror image has the conjugate.
pub fn is_same_triangle(a: Peg, b: Peg, c: Peg, p: Peg, q: Peg, r: Peg) -> Bool {
  way(a, c).times(way(p, q)) == way(a, b).times(way(p, r))
}

pub fn way(from: Peg, to: Peg) -> Complex {
  Complex { x: to.along - from.along, y: to.across - from.across }
}

// Triangles that are taken for the same have their sides in proportion, and go round the same way.
pub proof fn same_triangles_are_not_bent_or_flipped(
  a: Peg,
  b: Peg,
  c: Peg,
  p: Peg,
  q: Peg,
  r: Peg,
) {
  require is_same_triangle(a, b, c, p, q, r)
  claim a.distance_squared(c) * p.distance_squared(q)
    == p.distance_squared(r) * a.distance_squared(b)
  claim turn(a, b, c) * p.distance_squared(q) == turn(p, q, r) * a.distance_squared(b)

  (left, right) = (way(a, c).times(way(p, q)), way(a, b).times(way(p, r)))
  prove left.x * left.x + left.y * left.y == a.distance_squared(c) * p.distance_squared(q)
  prove right.x * right.x + right.y * right.y == p.distance_squared(r) * a.distance_squared(b)
}

pub proof fn two_triangles_are_enough(one: Layout, other: Layout) {
  require one[0] != one[1]
  require is_same_triangle(one[0], one[1], one[2], other[0], other[1], other[2])
  require is_same_triangle(one[0], one[1], one[3], other[0], other[1], other[3])
  claim is_similar(one, other)

  (side, other_side) = (way(one[0], one[1]), way(other[0], other[1]))
  prove every i in 0..4 {
    way(other[0], other[i]).times(side) == way(one[0], one[i]).times(other_side)
  }

  prove every i in 0..4 {
    every j in 0..4 {
      way(other[i], other[j]).times(side) == way(one[i], one[j]).times(other_side)
    }
  } by {
    prove way(other[0], other[i]).times(side) == way(one[0], one[i]).times(other_side)

    // The way from one eel to another is the difference of the ways to each from the first.
    prove way(other[0], other[j]).times(side) == way(one[0], one[j]).times(other_side)
  }

  prove every i in 0..4 {
    every j in 0..4 {
      every k in 0..4 {
        is_same_triangle(one[i], one[j], one[k], other[i], other[j], other[k])
      }
    }
  } by {
    prove way(other[i], other[k]).times(side) == way(one[i], one[k]).times(other_side)

    // Both sides of the triangle are turned and resized alike.
    prove way(other[i], other[j]).times(side) == way(one[i], one[j]).times(other_side)
    complex.ratios_carry_over(
      way(other[i], other[k]),
      way(one[i], one[k]),
      other_side,
      side,
      way(other[i], other[j]),
      way(one[i], one[j]),
    )
  }
}

pub proof fn sameness_goes_both_ways(one: Layout, other: Layout) {
  require is_same_outline(one, other)
  claim is_same_outline(other, one)

  prove every order: Order {
    if is_similar(reordered(one, order), other) { is_same_outline(other, one) }
  } by {
    back = if order < 4 { (4 - order) % 4 } else { order }
    similarity_goes_both_ways(reordered(one, order), other)
    both_can_be_reordered(other, reordered(one, order), back)
    prove reordered(reordered(one, order), back) == one by { cases order }
  }
}

pub proof fn sameness_carries_over(first: Layout, second: Layout, third: Layout) {
  require fault_in(second) is none
  require is_same_outline(first, second) and is_same_outline(second, third)
  claim is_same_outline(first, third)

  prove every early: Order {
    every late: Order {
      if is_similar(reordered(first, early), second)
          and is_similar(reordered(second, late), third) {
        is_same_outline(first, third)
      }
    }
  } by {
    both_can_be_reordered(reordered(first, early), second, late)
    orders_combine(first, early, late)
    prove is_apart(reordered(second, late))
    similarity_carries_over(reordered(first, combined(early, late)), reordered(second, late), third)
  }
}

fn combined(early: Order, late: Order) -> Order {
  corner_of(late % 4, early) + if (early < 4) == (late < 4) { 0 } else { 4 }
}

proof fn orders_combine(layout: Layout, early: Order, late: Order) {
  claim reordered(reordered(layout, early), late) == reordered(layout, combined(early, late))
}

proof fn both_can_be_reordered(one: Layout, other: Layout, order: Order) {
  require is_similar(one, other)
  claim is_similar(reordered(one, order), reordered(other, order))
}

proof fn similarity_goes_both_ways(one: Layout, other: Layout) {
  require is_similar(one, other)
  claim is_similar(other, one)
}

spec fn is_apart(layout: Layout) -> Bool {
  every i in 0..4 {
    every j in 0..4 { i == j or layout[i] != layout[j] }
  }
}

proof fn similarity_carries_over(first: Layout, second: Layout, third: Layout) {
  require is_apart(second) and is_similar(first, second) and is_similar(second, third)
  claim is_similar(first, third)

  prove every i in 0..4 {
    every j in 0..4 {
      every k in 0..4 {
        is_same_triangle(first[i], first[j], first[k], third[i], third[j], third[k])
      }
    }
  } by {
    if i != j {
      // The first triangle is like the second.
      prove is_same_triangle(first[i], first[j], first[k], second[i], second[j], second[k])

      // The second is like the third.
      prove is_same_triangle(second[i], second[j], second[k], third[i], third[j], third[k])
      complex.ratios_carry_over(
        way(first[i], first[k]),
        way(first[i], first[j]),
        way(second[i], second[k]),
        way(second[i], second[j]),
        way(third[i], third[k]),
        way(third[i], third[j]),
      )
    }
  }
}
