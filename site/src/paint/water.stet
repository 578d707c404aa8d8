// The movement of the water itself: light on the brine, and the marine snow that drifts over it.
import browser
import ../geometry/coast { Coast }
import ../geometry/plane { Vector, vector }
import ./brush { Pen, fill, glow, tint, trace_circle, trace_loop }

pub fn paint_shimmer(pen: Pen, coast: Coast, time: F64) {
  pen.save()
  trace_loop(pen, coast.points)
  pen.clip()
  for i in 0..3 {
    n = F64(i)
    drift = vector((0.11 * time + 2.1 * n).sin(), (0.083 * time * (1.0 + 0.3 * n) + 4.0 * n).cos())
    glow(pen, drift * 2600.0, 2400.0, "90 215 225", 0.11)
  }

  pen.restore()
}

pub fn paint_snow(pen: Pen, extent: Vector, time: F64) {
  for i in 1..=60 {
    // Multiples of irrational numbers spread the flakes evenly, with no pattern that shows.
    n = F64(i)
    nearness = (n * 0.618034).floor_mod(1.0)
    x = n * n * 0.414214 + 0.004 * time + 0.008 * (0.4 * time + n).sin()
    y = n * 0.754878 + (0.004 + 0.012 * nearness) * time
    at = (vector(x.floor_mod(1.0), y.floor_mod(1.0)) * 2.0 - 1.0).times(extent)
    trace_circle(pen, at, 9.0 + 15.0 * nearness)
    fill(pen, tint("220 240 255", 0.1 + 0.25 * nearness))
  }
}
