// The whole seabed is fitted into the middle of a canvas of any shape.
import ../geometry/plane { Vector, vector }
import ../rules/stretch { seabed_radius }

// The canvas's size on the page, in CSS pixels.
pub data Camera { width: F64, height: F64 }

pub fn Camera.millimeters_per_pixel(self) -> F64 {
  2.0 * F64(seabed_radius) / max(min(@width, @height), 1.0)
}

// The place on the seabed that's drawn at a pixel.
pub fn Camera.place_at(self, x: F64, y: F64) -> Vector {
  vector(x - @width / 2.0, y - @height / 2.0) * @millimeters_per_pixel()
}

// The place at the canvas's bottom right corner.
pub fn Camera.extent(self) -> Vector { @place_at(@width, @height) }
