// The marks that tell a player how the eels stand.
import browser
import math { tau }
import ../geometry/plane { Vector, heading }
import ./brush { Ink, Pen, glow, stroke, tint, trace_circle, trace_line }

pub const gold: Ink = "255 214 120"
pub const white: Ink = "255 255 255"

pub fn ring_radius(pixel: F64) -> F64 { max(280.0, 13.0 * pixel) }

// The ring round an eel's head is its handle. It turns gold when the eel can rest.
pub fn paint_ring(pen: Pen, at: Vector, ink: Ink, is_resting: Bool, pixel: F64) {
  if is_resting { glow(pen, at, 700.0, gold, 0.4) }
  trace_circle(pen, at, ring_radius(pixel))
  if is_resting {
    stroke(pen, tint(gold, 1.0), 2.5 * pixel)
  } else {
    stroke(pen, tint(ink, 0.6), 1.25 * pixel)
  }
}

// Four spikes hold a pinned eel's ring to the seabed.
pub fn paint_pin(pen: Pen, at: Vector, pixel: F64) {
  radius = ring_radius(pixel)
  for spike in 0..4 {
    outward = heading(tau * (F64(spike) + 0.5) / 4.0)
    trace_line(pen, [at + outward * (0.8 * radius), at + outward * (1.4 * radius)])
    stroke(pen, tint(white, 1.0), 3.5 * pixel)
  }
}
