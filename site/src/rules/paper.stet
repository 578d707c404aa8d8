// The squared paper that a formation is drawn on, and the ways of laying the eels out on it that
// make no formation.

pub type Steps = Int where -3 <= it <= 3

// One of the paper's 7 by 7 points. `along` is to the right, and `across` is down.
pub data Peg { along: Steps, across: Steps }

pub fn peg(along: Steps, across: Steps) -> Peg { Peg { along, across } }

pub fn Peg.distance_squared(self, other: Peg) -> Int {
  (along, across) = (other.along - @along, other.across - @across)
  along * along + across * across
}

pub fn Peg.code(self) -> Text {
  claim result.size == 2 and Peg.from_digits(result[0], result[1]) == self

  var digits = ""
  digits.push(u8(@along + '3'))
  digits.push(u8(@across + '3'))
  digits
}

pub fn Peg.from_digits(column: u8, row: u8) -> Peg? {
  peg(try Steps.of(Int(column) - '3'), try Steps.of(Int(row) - '3'))
}

// This is positive if the three go round clockwise, and 0 if they're in a line.
pub fn turn(a: Peg, b: Peg, c: Peg) -> Int {
  (b.along - a.along) * (c.across - a.across) - (b.across - a.across) * (c.along - a.along)
}

// A point for each eel. The sides join them in this order, and the last to the first.
pub type Layout = [Peg; 4]

pub table Fault | reason: Str {
  shared_point  | "Each eel needs a point of its own."
  in_a_line     | "Three eels are in a line."
  sides_cross   | "The sides cross."
  too_thin      | "That's too long and thin."
}

// The first reason why a layout makes no formation.
pub fn fault_in(layout: Layout) -> Fault? {
  spec is_apart = not has_shared_point(layout)
  spec has_corners = is_apart and not has_three_in_a_line(layout)
  spec is_outline = has_corners and not is_bow_tie(layout)
  claim (result == Fault.shared_point) == not is_apart
  claim (result == Fault.in_a_line) == (is_apart and not has_corners)
  claim (result == Fault.sides_cross) == (has_corners and not is_outline)
  claim (result == Fault.too_thin) == (is_outline and is_too_thin(layout))

  [a, b, c, d] = layout
  (ab, ac, ad) = (a.distance_squared(b), a.distance_squared(c), a.distance_squared(d))
  (bc, bd, cd) = (b.distance_squared(c), b.distance_squared(d), c.distance_squared(d))
  nearest = min(min(min(ab, ac), ad), min(min(bc, bd), cd))
  furthest = max(max(max(ab, ac), ad), max(max(bc, bd), cd))
  if nearest == 0 { return :shared_point }
  if turn(a, b, c) == 0 or turn(b, c, d) == 0 or turn(c, d, a) == 0 or turn(d, a, b) == 0 {
    return :in_a_line
  }

  if sides_cross(a, b, c, d) or sides_cross(b, c, d, a) { return :sides_cross }
  if furthest > 4 * 4 * nearest { :too_thin } else { none }
}

// Whether the side from `a` to `b` passes through the one from `c` to `d`.
fn sides_cross(a: Peg, b: Peg, c: Peg, d: Peg) -> Bool {
  (turn(a, b, c) > 0) != (turn(a, b, d) > 0) and (turn(c, d, a) > 0) != (turn(c, d, b) > 0)
}

spec fn has_shared_point(layout: Layout) -> Bool {
  any i in 0..4 {
    any j in 0..i { layout[i] == layout[j] }
  }
}

spec fn has_three_in_a_line(layout: Layout) -> Bool {
  any i in 0..4 {
    any j in 0..i {
      any k in 0..j { turn(layout[i], layout[j], layout[k]) == 0 }
    }
  }
}

// A walk round an outline turns one way at every corner, or at all but a dent. If the sides cross,
// it turns each way twice.
spec fn is_bow_tie(layout: Layout) -> Bool {
  [a, b, c, d] = layout
  [turn(a, b, c), turn(b, c, d), turn(c, d, a), turn(d, a, b)].count(it => it > 0) == 2
}

// Some two eels are over four times as far apart as some other two.
spec fn is_too_thin(layout: Layout) -> Bool {
  any i in 0..4 {
    any j in 0..i {
      any k in 0..4 {
        any l in 0..k {
          layout[i].distance_squared(layout[j]) > 16 * layout[k].distance_squared(layout[l])
        }
      }
    }
  }
}
