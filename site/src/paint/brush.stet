// The few strokes that every picture is made of. Lengths are in millimeters of seabed.
import browser
import math { tau }
import ../geometry/plane { Vector }
import ./camera { Camera }

pub type Pen = CanvasRenderingContext2D

// A color's red, green and blue, as CSS writes them.
pub type Ink = Literal

pub fn tint(ink: Ink, opacity: F64) -> Text { "rgb({ink} / {opacity.clamp(0.0, 1.0).to_fixed(3)})" }

pub fn camera_of(canvas: HTMLCanvasElement) -> Camera {
  Camera { width: F64(canvas.client_width), height: F64(canvas.client_height) }
}

// More pixels than this for each CSS pixel cost time, and nobody can see them.
pub fn sharpness() -> F64 { min(window.device_pixel_ratio, 2.0) }

// Wipes the canvas, and sets its pen to draw in the seabed's coordinates.
pub fn start_picture(pen: Pen, camera: Camera) {
  canvas = pen.canvas
  width = (camera.width * sharpness()).round().to_int_clamped(1, 16_000)
  height = (camera.height * sharpness()).round().to_int_clamped(1, 16_000)
  if canvas.width != width { canvas.width = width }
  if canvas.height != height { canvas.height = height }
  pen.reset_transform()
  pen.clear_rect(0, 0, width, height)
  scale = sharpness() / camera.millimeters_per_pixel()
  pen.set_transform(scale, 0, 0, scale, F64(width) / 2.0, F64(height) / 2.0)
  pen.line_cap = :round
  pen.line_join = :round
}

pub fn trace_line(pen: Pen, points: [Vector]) {
  pen.begin_path()
  for point in points { pen.line_to(point.x, point.y) }
}

pub fn trace_loop(pen: Pen, points: [Vector]) {
  trace_line(pen, points)
  pen.close_path()
}

pub fn trace_circle(pen: Pen, middle: Vector, radius: F64) {
  pen.begin_path()
  pen.arc(middle.x, middle.y, radius, 0, tau)
}

pub fn stroke(pen: Pen, color: Str, width: F64) {
  pen.stroke_style = color
  pen.line_width = width
  pen.stroke()
}

pub fn fill(pen: Pen, color: Str) {
  pen.fill_style = color
  pen.fill()
}

// A soft light that fades to nothing at `radius`.
pub fn glow(pen: Pen, middle: Vector, radius: F64, ink: Ink, opacity: F64) {
  light = pen.create_radial_gradient(middle.x, middle.y, 0, middle.x, middle.y, radius)
  light.add_color_stop(0, tint(ink, opacity))
  light.add_color_stop(0.4, tint(ink, opacity * 0.4))
  light.add_color_stop(1, tint(ink, 0.0))
  pen.fill_style = light
  trace_circle(pen, middle, radius)
  pen.fill()
}
