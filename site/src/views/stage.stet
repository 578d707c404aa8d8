// The picture of the lake. What lies still is on one canvas, which is painted only when it changes.
// What moves is on another, in front of it.
import browser
import ../paint/brush { camera_of, sharpness, start_picture }
import ../paint/camera { Camera }
import ../paint/eels { Swim }
import ../paint/scene { Scene, paint_scene }
import ../paint/water { paint_snow }
import ../paint/seabed { paint_seabed }
import ../rules/lake { Lake }
import ../state/game

pub view Stage() {
  <div class="stage">
    <canvas id="seabed" aria-hidden="true" on.mount={await keep_seabed_painted(element)}></canvas>
    <canvas
      id="water"
      role="img"
      aria-label="The lake and the eels"
      on.mount={await animate(element)}
    ></canvas>
  </div>
}

fn keep_seabed_painted(canvas: HTMLCanvasElement) {
  pen = canvas.get_context("2d") else return
  var painted: (Camera, F64, Lake?)? = none
  loop {
    wanted = (camera_of(canvas), sharpness(), some(game.logbook.lake))
    if painted != wanted {
      paint_seabed(pen, wanted.0, wanted.2)
      painted = wanted
    }

    _ = await Window.next_frame()
  }
}

live scene = Scene { coast: game.coast, school: game.school }

fn animate(canvas: HTMLCanvasElement) {
  pen = canvas.get_context("2d") else return
  var swim = Swim.at(game.school.placement())
  var last_frame = await Window.next_frame()
  loop {
    now = await Window.next_frame()
    is_calm = Window.matches_media("(prefers-reduced-motion: reduce)")
    time = if is_calm { 0.0 } else { now / 1000.0 }
    if is_calm { swim = Swim.at(game.school.placement()) }
    swim.follow(game.school.placement(), (now - last_frame) / 1000.0)
    last_frame = now

    camera = camera_of(canvas)
    start_picture(pen, camera)
    paint_scene(pen, camera, @scene, swim, time)
    paint_snow(pen, camera.extent(), time)
  }
}
