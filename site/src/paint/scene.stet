// One frame of everything that moves.
import browser
import ../geometry/coast { Coast }
import ../geometry/placement { Placement }
import ../play/crew { crew }
import ../play/hint { Hint }
import ../play/school { School }
import ../play/tracks { Track }
import ../rules/lake { millimeters }
import ../rules/logbook { Logbook, Verdict }
import ./brush { Pen, fill, stroke, tint, trace_loop }
import ./camera { Camera }
import ./eels { Swim, paint_eel }
import ./marks {
  paint_cheer, paint_find, paint_lantern, paint_minimum, paint_pin, paint_ring, paint_slider_arrows,
  paint_track, white,
}
import ./water { paint_shimmer }

pub data Scene {
  logbook: Logbook,
  coast: Coast,
  school: School,
  resting: List<Bool>,
  verdict: Verdict?,
  tracks: List<Track>,
  hint: Hint?,
}

// `time` drives the swimming, and `cheer` is how long ago the latest find was made, in seconds.
pub data Motion { swim: Swim, time: F64 = 0.0, cheer: F64 = 0.0 }

pub fn paint_scene(pen: Pen, camera: Camera, scene: Scene, motion: Motion) {
  pixel = camera.millimeters_per_pixel()
  paint_shimmer(pen, scene.coast, motion.time)
  paint_finds(pen, scene, pixel)
  paint_guides(pen, scene, motion.time, pixel)
  paint_frame(pen, scene, motion.swim.heads, pixel)
  for eel, head in motion.swim.heads.corners(scene.school.formation) {
    paint_cheer(pen, head, motion.cheer, pixel)
    paint_ring(pen, head, crew[eel].ink, scene.resting[eel], pixel)
    if scene.school.is_pinned(eel) { paint_pin(pen, head, pixel) }
  }

  for eel in 0..4 {
    paint_eel(pen, motion.swim, scene.school.formation, eel, motion.time)
  }
}

fn paint_finds(pen: Pen, scene: Scene, pixel: F64) {
  for i, entry in scene.logbook.entries {
    if not entry.is_found { continue }
    is_lit = scene.verdict is some(verdict) and verdict.entry() == i
    paint_find(pen, Placement.of(entry.pose).corners(scene.school.formation), is_lit, pixel)
  }
}

fn paint_guides(pen: Pen, scene: Scene, time: F64, pixel: F64) {
  for track in scene.tracks { paint_track(pen, track, pixel) }
  if scene.school.pins is :two(_, slider) {
    paint_slider_arrows(pen, scene.coast, slider.at, crew[slider.eel].ink, pixel)
  }

  hint = scene.hint else return
  corners = Placement.of(hint.pose).corners(scene.school.formation)
  for eel in hint.eels() { paint_lantern(pen, corners[eel], crew[eel].ink, time, pixel) }
}

fn paint_frame(pen: Pen, scene: Scene, placement: Placement, pixel: F64) {
  lake = scene.logbook.lake
  trace_loop(pen, placement.corners(lake.formation))
  fill(pen, tint(white, 0.05))
  stroke(pen, tint(white, 0.5), 1.25 * pixel)
  if lake.is_large_enough(scene.school.pose) { return }
  size = F64(lake.formation.size_squared(scene.school.pose)).sqrt()
  step = scene.school.placement().step * (F64(millimeters(lake.minimum_size)) / size)
  paint_minimum(pen, Placement { ..placement, step }.corners(lake.formation), pixel)
}
