// The picture of the lake. What lies still is on one canvas, which is painted only when it changes.
// What moves is on another, in front of it.
import browser
import ../geometry/plane { heading, vector }
import ../paint/brush { camera_of, sharpness, start_picture }
import ../paint/camera { Camera }
import ../paint/eels { Swim }
import ../paint/scene { Motion, Scene, paint_scene }
import ../paint/seabed { paint_seabed }
import ../paint/water { paint_snow }
import ../play/attempt { is_new_find }
import ../play/grip { Touch, eel_under }
import ../rules/lake { Lake }
import ../state/game

pub view Stage() {
  var is_over_eel = false

  <div class="stage">
    <canvas id="seabed" aria-hidden="true" on.mount={await keep_seabed_painted(element)}></canvas>
    <canvas
      id="water"
      role="img"
      aria-label="The lake and the eels"
      class.over-eel={@is_over_eel}
      class.held={game.grip is not none}
      on.mount={await animate(element)}
      on.pointerdown={if event.button == 0 { game.press(touch_of(event)) }}
      on.pointermove={
        game.drag(touch_of(event))
        @is_over_eel = eel_under(game.school, touch_of(event)) is not none
      }
      on.pointerup={game.lift(event.id)}
      on.pointercancel={game.cancel_gesture()}
      on.wheel.prevent={roll_wheel(event)}
    ></canvas>
  </div>
}

fn touch_of(event: PointerEvent) -> Touch {
  camera = Camera { width: event.width, height: event.height }
  Touch {
    id: event.id,
    at: camera.place_at(event.x, event.y),
    pixel: camera.millimeters_per_pixel(),
  }
}

// The wheel resizes. It turns if it's rolled sideways, or with Shift held.
fn roll_wheel(event: PointerEvent) {
  roll = (event.dx + event.dy).clamp(-120.0, 120.0) / 2400.0
  is_turning = event.shift or event.dx.abs() > event.dy.abs()
  game.twist(if is_turning { heading(roll) } else { vector((-roll).exp(), 0.0) })
}

fn keep_seabed_painted(canvas: HTMLCanvasElement) {
  pen = canvas.get_context("2d") else return
  var painted: (Camera, F64, Lake?)? = none
  loop {
    wanted = (camera_of(canvas), sharpness(), some(game.logbook.lake))
    if painted != wanted {
      paint_seabed(pen, wanted.0, wanted.2)
      painted = wanted
    }

    _ = await Window.next_frame()
  }
}

live scene = Scene {
  logbook: game.logbook,
  coast: game.coast,
  school: game.school,
  resting: game.resting,
  verdict: game.verdict,
  tracks: game.tracks,
  hint: game.hint,
}

fn animate(canvas: HTMLCanvasElement) {
  pen = canvas.get_context("2d") else return
  var motion = at_rest()
  var last_frame = await Window.next_frame()
  loop {
    now = await Window.next_frame()
    motion = advanced(motion, (now - last_frame) / 1000.0)
    last_frame = now

    camera = camera_of(canvas)
    start_picture(pen, camera)
    paint_scene(pen, camera, @scene, motion)
    paint_snow(pen, camera.extent(), motion.time)
  }
}

fn at_rest() -> Motion { Motion { swim: Swim.at(game.school.placement()) } }

fn advanced(take motion: Motion, seconds: F64) -> Motion {
  if Window.matches_media("(prefers-reduced-motion: reduce)") { return at_rest() }
  motion.swim.follow(game.school.placement(), seconds)
  motion.time += seconds
  motion.cheer = if is_new_find(game.verdict) { motion.cheer + seconds } else { 0.0 }
  motion
}
