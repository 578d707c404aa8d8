// The marks that tell a player how the eels stand.
import browser
import math { tau }
import ../geometry/coast { Coast }
import ../geometry/plane { Vector, heading }
import ../play/crew { crew }
import ../play/tracks { Track }
import ./brush { Ink, Pen, fill, glow, stroke, tint, trace_circle, trace_line, trace_loop }

pub const gold: Ink = "255 214 120"
pub const white: Ink = "255 255 255"

pub fn ring_radius(pixel: F64) -> F64 { max(280.0, 13.0 * pixel) }

// The ring round an eel's head is its handle. It turns gold when the eel can rest.
pub fn paint_ring(pen: Pen, at: Vector, ink: Ink, is_resting: Bool, pixel: F64) {
  if is_resting { glow(pen, at, 700.0, gold, 0.4) }
  trace_circle(pen, at, ring_radius(pixel))
  if is_resting {
    stroke(pen, tint(gold, 1.0), 2.5 * pixel)
  } else {
    stroke(pen, tint(ink, 0.6), 1.25 * pixel)
  }
}

// Four spikes hold a pinned eel's ring to the seabed.
pub fn paint_pin(pen: Pen, at: Vector, pixel: F64) {
  radius = ring_radius(pixel)
  for spike in 0..4 {
    outward = heading(tau * (F64(spike) + 0.5) / 4.0)
    trace_line(pen, [at + outward * (0.8 * radius), at + outward * (1.4 * radius)])
    stroke(pen, tint(white, 1.0), 3.5 * pixel)
  }
}

// A fit that has been found stays on the lake as a thread of gold.
pub fn paint_find(pen: Pen, corners: [Vector], is_lit: Bool, pixel: F64) {
  trace_loop(pen, corners)
  fill(pen, tint(gold, if is_lit { 0.06 } else { 0.015 }))
  stroke(
    pen,
    tint(gold, if is_lit { 1.0 } else { 0.45 }),
    if is_lit { 2.5 * pixel } else { 1.25 * pixel },
  )
  for corner in corners {
    trace_circle(pen, corner, 4.5 * pixel)
    fill(pen, tint(gold, 1.0))
  }
}

// The outline that a formation that's too small has to outgrow.
pub fn paint_minimum(pen: Pen, corners: [Vector], pixel: F64) {
  trace_loop(pen, corners)
  pen.set_line_dash([6.0 * pixel, 6.0 * pixel])
  stroke(pen, tint("255 120 120", 1.0), 2.0 * pixel)
  pen.set_line_dash(List<F64>())
}

// Ripples and sparks spread from an eel that came to rest `age` seconds ago.
pub fn paint_cheer(pen: Pen, at: Vector, age: F64, pixel: F64) {
  for ripple in 0..3 {
    share = (age - 0.25 * F64(ripple)) / 1.7
    if not 0.0 < share < 1.0 { continue }
    trace_circle(pen, at, 2200.0 * share.sqrt())
    stroke(pen, tint(gold, 0.7 * (1.0 - share).powi(2)), 2.5 * pixel)
  }

  if not 0.0 < age < 2.0 { return }
  for spark in 0..26 {
    flight = (500.0 + 47.0 * F64(spark)) * (1.0 - (-2.5 * age).exp())
    trace_circle(pen, at + heading(2.4 * F64(spark)) * flight, 2.2 * pixel)
    fill(pen, tint("255 240 200", 1.0 - age / 2.0))
  }
}

pub fn paint_track(pen: Pen, track: Track, pixel: F64) {
  ink = crew[track.eel].ink
  trace_loop(pen, track.path)
  stroke(pen, tint(ink, 0.07), 7.0 * pixel)
  stroke(pen, tint(ink, 0.42), 1.25 * pixel)
  for landfall in track.landfalls {
    trace_circle(pen, landfall, 5.0 * pixel)
    fill(pen, tint(ink, 1.0))
    stroke(pen, "#06101c", 1.5 * pixel)
  }
}

// Arrows on either side of the eel whose sliding the tracks describe.
pub fn paint_slider_arrows(pen: Pen, coast: Coast, at: Vector, ink: Ink, pixel: F64) {
  milepost = coast.nearest(at).milepost
  for way in [-1.0, 1.0] {
    tip = coast.at(milepost + way * 2.1 * ring_radius(pixel))
    back = tip.direction * (-way * 7.0 * pixel)
    trace_line(pen, [
      tip.point + back + back.perpendicular(),
      tip.point,
      tip.point + back - back.perpendicular(),
    ])
    stroke(pen, "#06101c", 6.0 * pixel)
    stroke(pen, tint(ink, 1.0), 3.0 * pixel)
  }
}

pub fn paint_lantern(pen: Pen, at: Vector, ink: Ink, time: F64, pixel: F64) {
  pulse = (0.6 * time).floor_mod(1.0)
  glow(pen, at, 800.0, ink, 0.65)
  trace_circle(pen, at, 200.0 + 500.0 * pulse)
  stroke(pen, tint(ink, 1.0 - pulse), 2.0 * pixel)
  trace_circle(pen, at, 6.5 * pixel)
  fill(pen, tint(white, 1.0))
  stroke(pen, tint(ink, 1.0), 3.0 * pixel)
}
