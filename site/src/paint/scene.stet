// One frame of everything that moves.
import browser
import ../geometry/coast { Coast }
import ../play/crew { crew }
import ../play/school { School }
import ./brush { Pen, fill, stroke, tint, trace_loop }
import ./camera { Camera }
import ./eels { Swim, paint_eel }
import ./marks { paint_pin, paint_ring }
import ./water { paint_shimmer }

pub data Scene { coast: Coast, school: School, resting: List<Bool> }

pub fn paint_scene(pen: Pen, camera: Camera, scene: Scene, swim: Swim, time: F64) {
  pixel = camera.millimeters_per_pixel()
  formation = scene.school.formation
  paint_shimmer(pen, scene.coast, time)
  trace_loop(pen, swim.heads.corners(formation))
  fill(pen, tint("255 255 255", 0.05))
  stroke(pen, tint("255 255 255", 0.5), 1.25 * pixel)
  for eel, head in swim.heads.corners(formation) {
    paint_ring(pen, head, crew[eel].ink, scene.resting[eel], pixel)
    if scene.school.is_pinned(eel) { paint_pin(pen, head, pixel) }
  }

  for eel in 0..4 { paint_eel(pen, swim, formation, eel, time) }
}
