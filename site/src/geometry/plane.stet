// Floating-point vectors, in millimeters. They search, steer and draw, but never judge a fit.
import vectors { Vec2 }
import ../rules/point { Point }

pub type Vector = Vec2<F64>

pub fn vector(x: F64, y: F64) -> Vector { Vec2 { x, y } }

pub fn vector_to(point: Point) -> Vector { vector(F64(point.x), F64(point.y)) }

// The unit vector at this angle, in radians clockwise from the right.
pub fn heading(angle: F64) -> Vector { vector(angle.cos(), angle.sin()) }

pub fn distance(from: Vector, to: Vector) -> F64 { (to - from).length() }

// The turn and stretch that takes `from` to `to`, as something to pass to `rotate`.
pub fn ratio(to: Vector, from: Vector) -> Vector {
  vector(from.dot(to), from.cross(to)) / from.length_squared()
}

// How far along the line from `from` to `to` it's nearest to the point, from 0 to 1.
pub fn share_along(point: Vector, from: Vector, to: Vector) -> F64 {
  run = to - from
  length_squared = run.length_squared()
  if length_squared == 0.0 { return 0.0 }
  ((point - from).dot(run) / length_squared).clamp(0.0, 1.0)
}
