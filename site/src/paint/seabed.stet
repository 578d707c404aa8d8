// Everything that lies still: the mud, the mussel beds, the brine, and the band where eels can
// rest.
import browser
import math { tau }
import random { Rng }
import ../geometry/coast { Coast }
import ../geometry/plane { Vector, heading, vector }
import ../rules/lake { Lake, millimeters }
import ./brush {
  Ink, Pen, fill, glow, start_picture, stroke, tint, trace_circle, trace_line, trace_loop,
}
import ./camera { Camera }

pub const shore_ink: Ink = "190 245 240"

const shell_colors: List<Text> = ["#3a3140", "#4b3a3c", "#2b2c44", "#5c4638", "#23283a", "#6b5a4c"]

// The scenery comes from a fixed seed, so that it stays put when it's painted again.
pub fn paint_seabed(pen: Pen, camera: Camera, lake: Lake?) {
  var rng = random.new(11)
  start_picture(pen, camera)
  paint_mud(pen, camera.extent(), edit rng)
  shown = lake else return
  coast = Coast.of(shown.shore)
  reach = F64(millimeters(shown.reach))
  paint_mats(pen, coast, edit rng)
  paint_mussels(pen, coast, reach, edit rng)
  paint_brine(pen, coast)

  // A line with round joins covers just the points that are within half its width of the shore.
  trace_loop(pen, coast.points)
  stroke(pen, tint(shore_ink, 0.24), 2.0 * reach)
  stroke(pen, tint(shore_ink, 0.9), 1.5 * camera.millimeters_per_pixel())
}

fn anywhere(edit rng: Rng, extent: Vector) -> Vector {
  vector(2.0 * rng.float() - 1.0, 2.0 * rng.float() - 1.0).times(extent)
}

fn paint_mud(pen: Pen, extent: Vector, edit rng: Rng) {
  lamp = pen.create_radial_gradient(0, -600, 1500, 0, 0, 8500)
  lamp.add_color_stop(0, "#17394a")
  lamp.add_color_stop(0.55, "#0c2233")
  lamp.add_color_stop(1, "#040c17")
  pen.fill_style = lamp
  pen.fill_rect(-extent.x, -extent.y, 2.0 * extent.x, 2.0 * extent.y)

  for i in 0..50 {
    ink: Ink = if i % 2 == 0 { "0 4 12" } else { "70 110 120" }
    glow(pen, anywhere(edit rng, extent), 500.0 + 1100.0 * rng.float(), ink, 0.11)
  }

  for _ in 0..1400 {
    trace_circle(pen, anywhere(edit rng, extent), 6.0 + 26.0 * rng.float().powi(5))
    fill(pen, tint("150 190 200", 0.03 + 0.13 * rng.float()))
  }

  for _ in 0..16 {
    paint_brittle_star(pen, anywhere(edit rng, extent), edit rng)
  }
}

fn paint_brittle_star(pen: Pen, middle: Vector, edit rng: Rng) {
  size = 110.0 + 110.0 * rng.float()
  turn = rng.float()
  for arm in 0..5 {
    curl = 1.6 * rng.float() - 0.8
    trace_line(pen, List.filled_by(6, i => {
      share = F64(i) / 5.0
      middle + heading(turn + tau * F64(arm) / 5.0 + curl * share) * (size * share)
    }))

    stroke(pen, tint("215 160 140", 0.2), 16.0)
  }
}

// Bacteria stain the mud beside a brine lake white and orange.
fn paint_mats(pen: Pen, coast: Coast, edit rng: Rng) {
  for i in 0..70 {
    middle = coast.at(coast.length() * rng.float()).point + anywhere(edit rng, vector(300.0, 300.0))
    ink: Ink = if i % 3 == 0 { "235 140 70" } else { "170 200 195" }
    glow(pen, middle, 400.0 + 500.0 * rng.float(), ink, 0.13)
  }
}

// Mussels are scattered on both sides of the shore, and the brine then covers those inside it.
fn paint_mussels(pen: Pen, coast: Coast, reach: F64, edit rng: Rng) {
  for _ in 0..2600 {
    landing = coast.at(coast.length() * rng.float())
    bed_width =
      230.0 + 130.0 * (landing.milepost / 530.0).sin() + 90.0 * (landing.milepost / 1370.0).sin()
    side = if rng.chance(0.5) { 1.0 } else { -1.0 }
    offset = side * (reach + 50.0 + bed_width * rng.normal().abs() * 0.7)
    at = landing.point + landing.direction.perpendicular() * offset
    length = 32.0 + 30.0 * rng.float()
    pen.begin_path()
    pen.ellipse(at.x, at.y, length, length * 0.5, tau * rng.float(), 0, tau)
    fill(pen, shell_colors[rng.below(shell_colors.size)])
    stroke(pen, tint("225 205 180", 0.3 * rng.float()), 8.0)
  }
}

// Ever narrower strokes along the shore pile up into contours, which pale toward the shallows.
fn paint_brine(pen: Pen, coast: Coast) {
  pen.save()
  trace_loop(pen, coast.points)
  fill(pen, "#081d38")
  pen.clip()
  for contour in reverse 1..=9 {
    stroke(pen, tint("40 165 185", 0.055), 120.0 * F64(contour).pow(1.55) + 300.0)
  }

  pen.restore()
}
