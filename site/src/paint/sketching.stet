// The stroke of a lake that's being drawn.
import browser
import ../geometry/plane { Vector }
import ./brush { Pen, fill, glow, stroke, tint, trace_line, trace_loop }
import ./seabed { shore_ink }

// The faint line back to the start shows how the loop would be closed.
pub fn paint_stroke(pen: Pen, points: [Vector], pixel: F64) {
  tip = points.last() else return
  trace_loop(pen, points)
  fill(pen, tint("40 165 185", 0.3))
  stroke(pen, tint(shore_ink, 0.35), pixel)
  trace_line(pen, points)
  stroke(pen, tint(shore_ink, 0.2), 14.0 * pixel)
  stroke(pen, tint(shore_ink, 1.0), 2.5 * pixel)
  glow(pen, tip, 500.0, shore_ink, 0.6)
}
