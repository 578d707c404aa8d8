// Eases a formation that's nearly on the shore to where its corners are closest to it.
import ../geometry/coast { Coast }
import ../geometry/placement { Placement, peg_of }
import ../geometry/plane { distance, vector }
import ../rules/formation { Formation }

const most_steps = 40

// An equation in the four numbers of a placement: their factors, and then the right-hand side.
type Equation = [F64; 5]

// This is the Levenberg–Marquardt method. It takes Newton's step where that helps, and shorter and
// more cautious ones where it doesn't.
pub fn settle(coast: Coast, formation: Formation, start: Placement) -> Placement {
  var best = start, least = strain(coast, formation, start), caution = 0.1
  for _ in 0..most_steps {
    if least < 0.01 or caution > 1000.0 { break }
    next = improved(coast, formation, best, caution)
    next_strain = strain(coast, formation, next)
    if next_strain < least {
      (best, least, caution) = (next, next_strain, caution / 4.0)
    } else {
      caution *= 6.0
    }
  }

  best
}

fn strain(coast: Coast, formation: Formation, placement: Placement) -> F64 {
  placement.corners(formation).sum(corner => coast.gap(corner).powi(2))
}

// Treats the shore as straight near each corner, and solves for the change that closes the gaps.
fn improved(coast: Coast, formation: Formation, placement: Placement, caution: F64) -> Placement {
  var equations: [Equation; 4] = [[0.0; 5]; 4]
  for eel in 0..4 {
    wish = closing_gap(coast, formation, placement, eel)
    for row in 0..4 {
      for column in 0..5 { equations[row][column] += wish[row] * wish[column] }
    }
  }

  for row in 0..4 { equations[row][row] += caution }
  [x, y, step_x, step_y] = solve(equations)
  Placement {
    middle: placement.middle + vector(x, y),
    step: placement.step + vector(step_x, step_y),
  }
}

fn closing_gap(coast: Coast, formation: Formation, placement: Placement, eel: Int) -> Equation {
  corner = placement.corner(formation, eel)
  landing = coast.nearest(corner)
  normal = landing.direction.perpendicular()
  peg = peg_of(formation, eel)
  [normal.x, normal.y, peg.dot(normal), peg.cross(normal), (landing.point - corner).dot(normal)]
}

// Gauss–Jordan elimination. The caution that's added to the diagonal keeps every pivot positive.
fn solve(take equations: [Equation; 4]) -> [F64; 4] {
  for pivot in 0..4 {
    for row in 0..4 {
      if row == pivot { continue }
      factor = equations[row][pivot] / equations[pivot][pivot]
      for column in 0..5 { equations[row][column] -= factor * equations[pivot][column] }
    }
  }

  var answer = [0.0; 4]
  for row in 0..4 { answer[row] = equations[row][4] / equations[row][row] }
  answer
}
