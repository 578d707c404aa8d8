// Where a formation lies, in floating point. It's rounded to a Pose to be judged.
import ../rules/formation { Eel, Formation, Offset, Pose, Stride, pegs }
import ./plane { Vector, ratio, vector }

pub data Placement { middle: Vector, step: Vector }

pub fn peg_of(formation: Formation, eel: Eel) -> Vector {
  peg = pegs(formation)[eel]
  vector(F64(peg.along), F64(peg.across))
}

pub fn Placement.of(pose: Pose) -> Placement {
  Placement {
    middle: vector(F64(pose.x), F64(pose.y)),
    step: vector(F64(pose.step_x), F64(pose.step_y)),
  }
}

// This is none if the formation would be far larger than the seabed, or far away from it.
pub fn Placement.to_pose(self) -> Pose? {
  Pose {
    x: try Offset.of(try @middle.x.round().to_int()),
    y: try Offset.of(try @middle.y.round().to_int()),
    step_x: try Stride.of(try @step.x.round().to_int()),
    step_y: try Stride.of(try @step.y.round().to_int()),
  }
}

// The one placement that puts two different eels at two given points.
pub fn Placement.through(
  formation: Formation,
  one: (Eel, Vector),
  other: (Eel, Vector),
) -> Placement {
  (first_peg, second_peg) = (peg_of(formation, one.0), peg_of(formation, other.0))
  step = ratio(other.1 - one.1, second_peg - first_peg)
  Placement { middle: one.1 - first_peg.rotate(step), step }
}

pub fn Placement.corner(self, formation: Formation, eel: Eel) -> Vector {
  @middle + peg_of(formation, eel).rotate(@step)
}

pub fn Placement.corners(self, formation: Formation) -> List<Vector> {
  List.filled_by(4, eel => @corner(formation, eel))
}

pub fn Placement.moved(self, shift: Vector) -> Placement {
  Placement { ..self, middle: @middle + shift }
}

// Turns by the angle of `twist`, and grows by its length.
pub fn Placement.twisted(self, twist: Vector, pivot: Vector) -> Placement {
  Placement { middle: pivot + (@middle - pivot).rotate(twist), step: @step.rotate(twist) }
}

// Every placement on the way from one to another holds the formation too.
pub fn Placement.mix(self, other: Placement, share: F64) -> Placement {
  Placement { middle: @middle.mix(other.middle, share), step: @step.mix(other.step, share) }
}
