// The eels. Each has its head on a corner, and trails its body along a side of the formation.
import browser
import math { pi }
import ../geometry/placement { Placement }
import ../geometry/plane { Vector, distance }
import ../play/crew { crew }
import ../rules/formation { Eel, Formation }
import ./brush { Ink, Pen, fill, glow, stroke, tint, trace_circle, trace_line, trace_loop }

const joints = 26
const longest_body = 1900.0
const head_radius = 105.0

// Where the eels are drawn. Their heads ease toward the true placement, and their tails lag more.
pub data Swim { heads: Placement, tails: Placement }

pub fn Swim.at(placement: Placement) -> Swim { Swim { heads: placement, tails: placement } }

pub fn Swim.follow(edit self, placement: Placement, seconds: F64) {
  @heads = @heads.mix(placement, 1.0 - (-26.0 * seconds).exp())
  @tails = @tails.mix(@heads, 1.0 - (-7.0 * seconds).exp())
}

pub fn paint_eel(pen: Pen, swim: Swim, formation: Formation, eel: Eel, time: F64) {
  ink = crew[eel].ink
  spine = spine_of(swim, formation, eel, time)
  glow(pen, spine[0], 620.0, ink, 0.3)
  trace_loop(pen, outline(spine, share => fin_width(share, time)))
  fill(pen, tint(ink, 0.3))
  trace_loop(pen, outline(spine, body_width))
  fill(pen, tint(ink, 1.0))
  trace_line(pen, spine[2..joints - 7])
  stroke(pen, tint("10 25 50", 0.35), 50.0)
  paint_lights(pen, spine, time)
  paint_head(pen, spine[0], (spine[0] - spine[1]).normalize_or_zero(), ink)
}

fn spine_of(swim: Swim, formation: Formation, eel: Eel, time: F64) -> List<Vector> {
  List.filled_by(joints, joint => {
    share = F64(joint) / F64(joints - 1)
    placement = swim.heads.mix(swim.tails, share)
    (head, behind) = (placement.corner(formation, eel), placement.corner(formation, (eel + 3) % 4))
    backward = (behind - head).normalize_or_zero()
    length = (0.8 * distance(head, behind)).clamp(500.0, longest_body)
    wave = (2.6 * pi * share - 3.0 * time + 1.7 * F64(eel)).sin() * share.pow(0.7)
    head + (backward * share + backward.perpendicular() * (0.075 * wave)) * length
  })
}

fn body_width(share: F64) -> F64 { 0.85 * head_radius * (1.0 - share.pow(1.7)) }

fn fin_width(share: F64, time: F64) -> F64 {
  flutter = 1.0 + 0.2 * (34.0 * share - 7.0 * time).sin()
  body_width(share) + 55.0 * flutter * (pi * share.pow(1.4)).sin().abs().sqrt()
}

// Goes down one flank and back up the other.
fn outline(spine: [Vector], width_at: fn(F64) -> F64) -> List<Vector> {
  var left = List<Vector>(), right = List<Vector>()
  for i, joint in spine {
    direction = (spine[min(i + 1, spine.size - 1)] - spine[max(i - 1, 0)]).normalize_or_zero()
    flank = direction.perpendicular() * width_at(F64(i) / F64(spine.size - 1))
    left.push(joint + flank)
    right.push(joint - flank)
  }

  left + right.reversed()
}

fn paint_lights(pen: Pen, spine: [Vector], time: F64) {
  for joint in 3..joints - 6 by 2 {
    trace_circle(pen, spine[joint], 21.0 - 0.5 * F64(joint))
    fill(pen, tint("255 255 255", 0.65 + 0.35 * (0.6 * F64(joint) - 2.5 * time).sin()))
  }
}

fn paint_head(pen: Pen, at: Vector, forward: Vector, ink: Ink) {
  pen.begin_path()
  pen.ellipse(at.x, at.y, 1.45 * head_radius, head_radius, forward.y.atan2(forward.x), 0, 2.0 * pi)
  fill(pen, tint(ink, 1.0))
  for side in [-1.0, 1.0] {
    eye = at + forward * 62.0 + forward.perpendicular() * (side * 66.0)
    trace_circle(pen, eye, 36.0)
    fill(pen, "white")
    trace_circle(pen, eye + forward * 9.0, 23.0)
    fill(pen, "#06101c")
  }
}
