// The picture of the lake. What lies still is on one canvas, which is painted only when it changes.
// What moves is on another, in front of it.
import browser
import ../geometry/plane { heading, vector }
import ../paint/brush { camera_of, sharpness, start_picture }
import ../paint/camera { Camera }
import ../paint/eels { Swim }
import ../paint/scene { Motion, Scene, paint_scene }
import ../paint/seabed { paint_seabed }
import ../paint/sketching { paint_stroke }
import ../paint/water { paint_snow }
import ../play/attempt { is_new_find }
import ../play/grip { Touch, eel_under }
import ../rules/lake { Lake }
import ../state/drawing
import ../state/game

pub view Stage() {
  var is_over_eel = false

  <div class="stage">
    <canvas id="seabed" aria-hidden="true" on.mount={await keep_seabed_painted(element)}></canvas>
    <canvas
      id="water"
      role="img"
      aria-label="The lake and the eels"
      class.over-eel={@is_over_eel}
      class.drawing={drawing.is_on}
      class.held={game.grip is not none}
      on.mount={await animate(element)}
      on.pointerdown={if event.button == 0 { press(touch_of(event)) }}
      on.pointermove={
        move(touch_of(event))
        @is_over_eel = eel_under(game.school, touch_of(event)) is not none
      }
      on.pointerup={lift(event.id)}
      on.pointercancel={interrupt(event.id)}
      on.wheel.prevent={roll_wheel(event)}
    ></canvas>
  </div>
}

fn touch_of(event: PointerEvent) -> Touch {
  camera = Camera { width: event.width, height: event.height }
  Touch {
    id: event.id,
    at: camera.place_at(event.x, event.y),
    pixel: camera.millimeters_per_pixel(),
  }
}

fn press(touch: Touch) {
  if drawing.is_on { drawing.press(touch) } else { game.press(touch) }
}

fn move(touch: Touch) {
  if drawing.is_on { drawing.move(touch) } else { game.move(touch) }
}

fn lift(id: Int) {
  if drawing.is_on { drawing.lift(id) } else { game.lift(id) }
}

fn interrupt(id: Int) {
  if drawing.is_on { drawing.interrupt(id) } else { game.interrupt(id) }
}

// A trackpad sends a pixel at a time, which would be lost when the pose is rounded. So rolls are
// saved up until they come to this many pixels, which is a change of 1%.
const least_roll = 24.0

// The pixels of turning, and of shrinking, that are still to be used.
var saved_roll = vector(0.0, 0.0)

// The wheel resizes. It turns if it's rolled sideways, or with Shift held.
fn roll_wheel(event: PointerEvent) {
  if drawing.is_on { return }
  pixels = (event.dx + event.dy).clamp(-120.0, 120.0)
  is_turning = event.shift or event.dx.abs() > event.dy.abs()
  @saved_roll += if is_turning { vector(pixels, 0.0) } else { vector(0.0, pixels) }
  if @saved_roll.max_abs_component() < least_roll { return }
  roll = @saved_roll / 2400.0
  @saved_roll = vector(0.0, 0.0)
  game.twist(heading(roll.x) * (-roll.y).exp())
}

live shown_lake: Lake? = if drawing.is_on { none } else { game.logbook.lake }

// What the seabed's canvas shows, with its size and sharpness.
var painted: (Camera, F64, Lake?)? = none

fn keep_seabed_painted(canvas: HTMLCanvasElement) {
  pen = canvas.get_context("2d") else return

  // A browser that restarts its graphics gives the canvas back blank.
  canvas.on_contextrestored(_ => @painted = none)
  loop {
    wanted = (camera_of(canvas), sharpness(), @shown_lake)
    if @painted != wanted {
      paint_seabed(pen, wanted.0, wanted.2)
      @painted = wanted
    }

    _ = await Window.next_frame()
  }
}

live scene = Scene {
  logbook: game.logbook,
  coast: game.coast,
  school: game.school,
  resting: game.resting,
  verdict: game.verdict,
  tracks: game.tracks,
  hint: game.hint,
}

fn animate(canvas: HTMLCanvasElement) {
  pen = canvas.get_context("2d") else return
  var motion = at_rest()
  var last_frame = await Window.next_frame()
  loop {
    now = await Window.next_frame()
    motion = advanced(motion, (now - last_frame) / 1000.0)
    last_frame = now

    camera = camera_of(canvas)
    start_picture(pen, camera)
    if drawing.is_on {
      paint_stroke(pen, drawing.line, camera.millimeters_per_pixel())
    } else {
      paint_scene(pen, camera, @scene, motion)
    }

    paint_snow(pen, camera.extent(), motion.time)
  }
}

fn at_rest() -> Motion { Motion { swim: Swim.at(game.school.placement()) } }

fn advanced(take motion: Motion, seconds: F64) -> Motion {
  if Window.matches_media("(prefers-reduced-motion: reduce)") { return at_rest() }
  motion.swim.follow(game.school.placement(), seconds)
  motion.time += seconds
  is_cheering = game.verdict is some(verdict) and is_new_find(verdict)
  motion.cheer = if is_cheering { motion.cheer + seconds } else { 0.0 }
  motion
}
